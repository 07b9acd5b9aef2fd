fn fewest(share: Str, total: Size) -> Int? { Threshold.read(share)?.fewest(total) }

test "a count that's exactly on the line meets only `at least`" {
  expect fewest("at least 2/3", 6) == 4
  expect fewest("more than 2/3", 6) == 5
  expect fewest("at least 2/3", 7) == 5
  expect fewest("more than 1/2", 6) == 4
  expect fewest("more than 1/2", 7) == 4
  expect fewest("at least 1/1", 7) == 7
  expect fewest("more than 1/2", 0) == 1
}

test "shares that floating point gets wrong are exact" {
  expect fewest("at least 55/100", 100) == 55
  expect fewest("more than 57/100", 100) == 58
  expect fewest("at least 4294967295/4294967295", (1 << 56) - 1) == (1 << 56) - 1
}

test "a share reads back from its words" (share: Threshold) {
  expect Threshold.read("{share}") == share
}

test "a share that's misspelled or can't be met is refused" {
  text = each(
    "",
    "2/3",
    "at least",
    "at least 2",
    "at least 0/0",
    "at least 3/2",
    "more than 1/1",
    "at least -1/2",
    "at least 0.5",
    "at least 1/4294967296",
  )
  expect Threshold.read(text) is none
}
