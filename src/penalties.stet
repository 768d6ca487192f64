// Gets time penalties from the club's Go module. Nothing can be proved about that code, so its
// answers are checked here before anything else sees them.
import ./club_penalties { ClubPenalties }
import ./event { Seconds, max_seconds }

// The club charges two minutes. This is looser, so that the scale can change in Go alone.
const most_per_minute = 5 * 60

// In seconds.
pub type Penalty = Int where 0 <= it <= most_per_minute * max_seconds.ceil_div(60)

pub table Objection | message: Str {
  negative          | "it's negative"
  within_limit      | "that time is within the limit"
  too_large         | "it's more than five minutes for each minute over the limit"
  unfair            | "somebody who was at least as fast got a larger one"
}

pub type Failure =
  | no_answer
  | wrong_count
  | rejected(time: Seconds, penalty: Int, objection: Objection)

// A penalty is at most five minutes for each started minute over the limit.
pub spec fn is_plausible(penalty: Int, time: Seconds, time_limit: Seconds) -> Bool {
  0 <= penalty <= 300 * ((max(time - time_limit, 0) + 59) / 60)
}

// Nor is it ever smaller than that of somebody who was at least as fast.
pub spec fn are_plausible(penalties: [Int], times: [Seconds], time_limit: Seconds) -> Bool {
  penalties.size == times.size
    and (every i in 0..times.size { is_plausible(penalties[i], times[i], time_limit) })
    and (every i in 0..times.size {
      every j in 0..times.size {
        if times[j] <= times[i] { penalties[j] <= penalties[i] }
      }
    })
}

// Returns a penalty for each of the times on one course.
pub fn calculate(times: [Seconds], time_limit: Seconds) -> List<Penalty> {
  claim if succeeds { are_plausible(result, times, time_limit) }

  // Go is asked once, about these times and this limit.
  claim ClubPenalties.calculate.calls.size == 1
  claim before ClubPenalties.calculate(asked, limit) { asked == times and limit == time_limit }

  // Its answer is used as it is, unless it doesn't arrive or is implausible.
  claim every ClubPenalties.calculate returned reply {
    if reply is :ok(answer) and are_plausible(answer, times, time_limit) {
      succeeds and result == answer
    } else {
      fails
    }
  }

  claim succeeds
    == any ClubPenalties.calculate returned :ok(answer) { are_plausible(answer, times, time_limit) }

  :ok(answer) = ClubPenalties.calculate(times, time_limit) else fail Failure.no_answer
  checked(answer, times, time_limit)
}

fn checked(answer: [Int], times: [Seconds], time_limit: Seconds) -> List<Penalty> {
  claim succeeds == are_plausible(answer, times, time_limit)
  claim if succeeds { result == answer }

  if answer.size != times.size { fail Failure.wrong_count }
  var penalties = List<Penalty>()
  for i, time in times {
    if objection_to(answer[i], time, time_limit) is some(objection) {
      fail Failure.rejected(time, answer[i], objection)
    }

    penalties.push(answer[i])
  }

  for i, time in times {
    for j, other in times {
      if other <= time and answer[j] > answer[i] { fail Failure.rejected(time, answer[i], :unfair) }
    }
  }

  penalties
}

fn objection_to(penalty: Int, time: Seconds, time_limit: Seconds) -> Objection? {
  if penalty < 0 { return :negative }
  if time <= time_limit {
    return if penalty > 0 { :within_limit } else { none }
  }

  if penalty > most_per_minute * (time - time_limit).ceil_div(60) { :too_large } else { none }
}
