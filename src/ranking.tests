fn finisher(name: Str, time: Seconds, penalty: Penalty = 0) -> Finisher {
  Finisher { runner: Runner { name, time, punches: [] }, time, penalty }
}

fn places(finishers: [Finisher]) -> Text {
  rank(finishers).map(placing => "{placing.place} {placing.finisher.runner.name}").join(", ")
}

test "with no finishers, there are no places" { expect places([]) == "" }

test "the lowest total wins" {
  expect places([finisher("Ann", 100, 60), finisher("Bo", 150), finisher("Cy", 90)])
    == "1 Cy, 2 Bo, 3 Ann"
}

test "a tie shares a place, keeps its order and uses up the next place" {
  expect places([finisher("Di", 30), finisher("Cy", 20), finisher("Bo", 20), finisher("Ann", 10)])
    == "1 Ann, 2 Cy, 2 Bo, 4 Di"
}
