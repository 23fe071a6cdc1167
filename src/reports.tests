import ./answers
import ./scene { at }
import ./worlds { random_world }

test "the report and the failures agree with the model" {
  for seed in 0..300 {
    world = random_world(seed, 50)
    pipeline = world.pipeline()
    for (from, to) in [(-100, 100), (seed % 15, seed % 15 + seed % 11)] {
      period = Period(at(from), at(to))
      expect json.encode(Report(pipeline, period)) == answers.report(world, from, to)
      found = failures.in_period(pipeline.ledger, period)
      expect json.encode(FailureList { total: found.size, failures: found.map(view) })
        == answers.failures(world, from, to)
    }
  }
}
