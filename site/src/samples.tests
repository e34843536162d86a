import ./rules/comparison { checked_survey }
import ./rules/survey { Survey }

test "every sample is accepted, but for the one that's there to be mended" {
  expect Sample.all.filter(sample => not Survey(sample.plan()).is_accepted()) == [Sample.refit]
  expect Survey(refit()).faults is [:hits_pillar(2), :hits_pillar(3), :misses_kitchen]
}

test "each sample has the faults, seats and waits that the model gives" {
  for sample in Sample.all { _ = checked_survey(sample.plan()) }
}

test "no seat of a sample has moved from the distance and wait that the owner knows" {
  totals = [Sample.namba, :stall, :tenma, :refit]
    .filter_map(sample => copy Survey(sample.plan()).service())
    .map(service => (service.seats.sum(it => it.distance), service.seats.sum(it => it.wait)))
  expect totals == [(689_950, 8629), (52_570, 658), (235_770, 2952)]
}

test "only Umeda has a door, and it has at least 30 seats with none cut off" {
  expect Sample.all.filter(sample => sample.plan().room.doors.size > 0) == [Sample.umeda]
  service = Survey(umeda()).service() else panic("it was rejected")
  expect service.seats.size >= 30 and service.cut_off == []
}
