// Puts those who completed a course in order.
import ./event { Runner, Seconds }
import ./penalties { Penalty }

part proofs/ranking

pub data Finisher { runner: Runner, time: Seconds, penalty: Penalty }
pub data Placing { place: Int, finisher: Finisher }

pub fn Finisher.total(self) -> Int { @time + @penalty }

// The best total comes first, and a place is one more than the number of better totals. So equal
// totals share a place, and the places after a tie are skipped, as in 1, 2, 2, 4.
pub spec fn is_ranked(placings: [Placing]) -> Bool {
  (every i in 1..placings.size {
    placings[i - 1].finisher.total() <= placings[i].finisher.total()
  })
    and (every placing in placings {
      placing.place
        == 1 + placings.count(other => other.finisher.total() < placing.finisher.total())
    })
}

// Those who tie stay in the order that they were given in.
pub fn rank(finishers: [Finisher]) -> List<Placing> {
  claim is_permutation(result.map(placing => placing.finisher), finishers)
  claim is_ranked(result)
  claim every j in 0..result.size {
    every i in 0..j {
      if result[i].finisher.total() == result[j].finisher.total() {
        appears_before(finishers, result[i].finisher, result[j].finisher)
      }
    }
  }

  sorted = finishers.sorted_by(finisher => finisher.total())

  // Counting in a list of numbers is much quicker than in one of whole runners.
  totals = sorted.map(finisher => finisher.total())
  sorted.map(finisher => Placing {
    place: 1 + totals.count(total => total < finisher.total()),
    finisher,
  })
}
