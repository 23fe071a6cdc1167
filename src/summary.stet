// A few figures that stand for many lengths of time.
import json { Json }
import sorted
import time

// The figures are none if there's nothing to summarize.
pub data Summary {
  count: Size,
  median_seconds: time.Seconds? = none,
  p90_seconds: time.Seconds? = none,
  max_seconds: time.Seconds? = none,
}

pub Summary is Json { writes_null = true }

pub fn Summary.new(lengths: [Duration]) -> Summary {
  claim result.count == lengths.size

  if lengths.is_empty() { return Summary { count: 0 } }
  quantiles = sorted.quantiles(lengths.map(length => F64(length.micros())), [0.5, 0.9])
    else panic("a list of whole numbers has quantiles")

  Summary {
    count: lengths.size,
    median_seconds: from_micros(quantiles[0]),
    p90_seconds: from_micros(quantiles[1]),
    max_seconds: lengths.max(),
  }
}

fn from_micros(micros: F64) -> Duration {
  1us * (micros.round().to_int() else panic("a quantile lies between two durations"))
}

expect Summary([]) == Summary { count: 0 }
expect Summary([5s]) == Summary { count: 1, median_seconds: 5s, p90_seconds: 5s, max_seconds: 5s }

expect Summary([40s, 10s, 30s, 20s])
  == Summary { count: 4, median_seconds: 25s, p90_seconds: 37s, max_seconds: 40s }
