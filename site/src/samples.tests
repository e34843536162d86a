import ./rules/comparison { checked_survey }
import ./rules/survey { Survey }

test "every sample is accepted, but for the one that's there to be mended" {
  expect Sample.all.filter(sample => Survey(sample.plan()).service is none) == [Sample.refit]
  expect Survey(refit()).faults is [:hits_pillar(2), :hits_pillar(3), :misses_kitchen]
}

test "each sample has the faults, seats and waits that the model gives" {
  for sample in Sample.all { _ = checked_survey(sample.plan()) }
}
