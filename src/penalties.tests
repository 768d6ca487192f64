test "the Go module charges two minutes for each started minute" {
  expect calculate([3661, 1, 3600, 3601, 3660], 3600) == [240, 0, 0, 120, 120]
  expect calculate([], 3600).is_empty()
  expect calculate([max_seconds], 0) == [720_000]
}

test "the Go module's own answers are never rejected" (times: List<Seconds>, time_limit: Seconds) {
  expect calculate(times, time_limit).size == times.size
}

// Calculates penalties on a one-hour course, as if Go gave this answer.
fn with_answer(times: [Seconds], answer: [Int]) -> List<Penalty> {
  ClubPenalties.calculate.answer_next(:ok(copy answer))
  calculate(times, 3600)
}

test "a negative penalty is rejected" {
  expect with_answer([3000, 3700], [0, -1]) fails :rejected(3700, -1, :negative)
  expect with_answer([3000], [Int.min_value()]) fails :rejected(3000, _, :negative)
}

test "a penalty within the limit is rejected" {
  expect with_answer([3600], [1]) fails :rejected(3600, 1, :within_limit)
}

test "five minutes for each started minute is the most that's accepted" {
  expect with_answer([3601, 3661], [300, 600]) == [300, 600]
  expect with_answer([3660], [301]) fails :rejected(3660, 301, :too_large)
  expect with_answer([3660], [Int.max_value()]) fails :rejected(3660, _, :too_large)
}

test "penalties that would reorder runners or break a tie are rejected" {
  expect with_answer([3610, 3620], [120, 60]) fails :rejected(3620, 60, :unfair)
  expect with_answer([3610, 3610], [60, 120]) fails :rejected(3610, 60, :unfair)
}

test "an answer with too few or too many penalties is rejected" {
  expect with_answer([3000, 3700], [0]) fails :wrong_count
  expect with_answer([3000], [0, 0]) fails :wrong_count
}

test "a call that breaks or takes too long gives no penalties" {
  ClubPenalties.calculate.answer_next(each(:timed_out, :canceled, :malformed))
  expect calculate([3700], 3600) fails :no_answer
}
