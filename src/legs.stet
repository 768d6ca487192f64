// Compares the runners on one leg of a course.
must only panic explicitly

import ./event { Seconds }

// `behind` is the gap to the best split.
pub data Standing { split: Seconds, rank: Int, is_tied: Bool, behind: Seconds }

// As with places, a rank is one more than the number of better splits.
pub spec fn is_standing(standing: Standing, splits: [Seconds]) -> Bool {
  standing.rank == 1 + splits.count(other => other < standing.split)
    and standing.is_tied == (splits.count_of(standing.split) > 1)
    and (any best in splits { best + standing.behind == standing.split })
    and (every other in splits { other + standing.behind >= standing.split })
}

// Takes each runner's split, if they have one, and returns their standings in the same order.
pub fn compare(splits: [Seconds?]) -> List<Standing?> {
  claim result.size == splits.size
  claim every i in 0..splits.size { result[i]?.split == splits[i] }
  claim every entry in result {
    if entry is some(standing) { is_standing(standing, splits.filter_map(split => split)) }
  }

  sorted = splits.filter_map(split => split).sorted()
  splits.map(split => standing_among(sorted, try split))
}

fn standing_among(sorted: [Seconds], split: Seconds) -> Standing {
  proved require sorted.is_sorted(), sorted.has(split)
  claim result.split == split and is_standing(result, sorted)

  ahead = sorted.partition_point(other => other < split)
  Standing {
    split,
    rank: ahead + 1,
    is_tied: sorted.get(ahead + 1) == split,
    behind: split - sorted[0],
  }
}
