test "a leg on which nobody has a split has no standings" {
  expect compare([none, none]) == [none, none]
}

test "a tie shares a rank and uses up the next, and those without a split don't count" {
  expect compare([90, none, 60, 0, 60]) == [
    Standing { split: 90, rank: 4, is_tied: false, behind: 90 },
    none,
    Standing { split: 60, rank: 2, is_tied: true, behind: 60 },
    Standing { split: 0, rank: 1, is_tied: false, behind: 0 },
    Standing { split: 60, rank: 2, is_tied: true, behind: 60 },
  ]
}

test "nobody who ties for the best is behind" {
  best = Standing { split: 45, rank: 1, is_tied: true, behind: 0 }
  expect compare([45, 50, 45])
    == [best, Standing { split: 50, rank: 3, is_tied: false, behind: 5 }, best]
}
