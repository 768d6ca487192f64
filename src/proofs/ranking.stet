// Steps for reasoning about a ranking, in the proof of a course's results.
part of ranking

// Counting better totals gives places that compare just as the totals do.
pub proof fn places_follow_totals(placings: [Placing]) {
  require is_ranked(placings)
  claim every a in placings {
    every b in placings {
      (a.place < b.place) == (a.finisher.total() < b.finisher.total())
    }
  }
}

// Putting the finishers in another order keeps each runner, with their own penalty.
pub proof fn same_finishers(placings: [Placing], finishers: [Finisher]) {
  require is_permutation(placings.map(placing => placing.finisher), finishers)
  claim every placing in placings { finishers.has(placing.finisher) }
  claim is_permutation(
    placings.map(placing => placing.finisher.runner),
    finishers.map(finisher => finisher.runner),
  )

  claim is_permutation(
    placings
      .map(placing => placing.finisher)
      .map(finisher => (finisher.runner, Int(finisher.penalty))),
    finishers.map(finisher => (finisher.runner, Int(finisher.penalty))),
  )

  ranked = placings.map(placing => placing.finisher)
  permutation_map(ranked, finishers, finisher => finisher.runner)
  prove ranked.map(finisher => finisher.runner) == placings.map(placing => placing.finisher.runner)

  // The same goes for each runner together with their penalty.
  permutation_map(ranked, finishers, finisher => (finisher.runner, Int(finisher.penalty)))
}
