import ./answers
import ./scene { at }
import ./worlds { random_world }

test "the report and the failures agree with the model" {
  has_rework = each(false, true)
  for seed in 0..300 {
    world = random_world(seed, 50, has_rework)
    pipeline = world.pipeline()
    for (from, to) in [(-100, 100), (seed % 15, seed % 15 + seed % 11)] {
      period = Period(at(from), at(to))
      expect json.encode(Report(pipeline, period)) == answers.report(world, from, to)
      found = failures.in_period(pipeline.ledger, period)
      expect json.encode(FailureList { total: found.size, failures: found.map(view) })
        == answers.failures(world, from, to)
    }
  }
}

fn stage_counts(pipeline: Pipeline, from: Moment?, to: Moment?) -> List<Int> {
  stages = Report(pipeline, Period(from, to)).stages
  stages.map<Int>(stage => stage.wait.count) + stages.map<Int>(stage => stage.skipped)
}

// The report's other counts are proved to.
test "each stage's counts add up over two periods that meet" {
  has_rework = each(false, true)
  for seed in 0..200 {
    (pipeline, middle) = (random_world(seed, 50, has_rework).pipeline(), at(seed % 25))
    (earlier, later) = (stage_counts(pipeline, none, middle), stage_counts(pipeline, middle, none))
    expect stage_counts(pipeline, none, none) == List.filled_by(6, n => earlier[n] + later[n])
  }
}
