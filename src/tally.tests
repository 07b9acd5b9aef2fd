import ./threshold { Threshold }

fn share(words: Str) -> Threshold { Threshold.read(words) else panic("that's a share") }

fn tally_of(
  roll_call: [Position],
  needs: Str,
  of: Base = :votes_cast,
  counts_recused: Bool = false,
) -> Tally {
  decide(
    roll_call,
    Quorum { needs: share("more than 1/2"), counts_recused },
    Majority { needs: share(needs), of },
  )
}

test "a tie isn't more than half" {
  expect tally_of([:yes, :no, :abstain], "more than 1/2").outcome == :lost
  expect tally_of([:yes, :no, :yes], "more than 1/2").outcome == :carried
}

test "two of three is exactly two thirds" {
  expect tally_of([:yes, :yes, :no], "at least 2/3").outcome == :carried
  expect tally_of([:yes, :yes, :no], "more than 2/3").outcome == :lost
  expect tally_of([:yes, :yes, :no], "at least 667/1000").outcome == :lost
}

test "each base takes in its own members" {
  expect Base.all.map(of => tally_of(Position.all, "more than 1/2", of).majority.of) == [2, 4, 5, 7]
}

test "the number needed is a share of the base, and is never zero" {
  expect Base.all.map(of => tally_of(Position.all, "at least 2/3", of).majority.needed)
    == [2, 3, 4, 5]
  expect tally_of(Position.all, "at least 2/3").quorum == Count { reached: 4, of: 7, needed: 4 }
  expect tally_of([:abstain], "at least 2/3").majority == Count { reached: 0, of: 0, needed: 1 }
}

test "nothing carries with nobody in favor" {
  expect tally_of([:abstain, :abstain], "at least 2/3").outcome == :lost
  expect tally_of([:recused], "at least 2/3", each(Base.all), counts_recused: true).outcome == :lost
  expect tally_of([], "at least 0/1").outcome == :no_quorum
}

test "a recused member makes up the quorum only if seated, and if the rules say so" {
  expect tally_of([:yes, :recused], "more than 1/2").outcome == :no_quorum
  expect tally_of([:yes, :recused], "more than 1/2", counts_recused: true).outcome == :carried
  expect tally_of([:yes, :recused_absent], "more than 1/2", counts_recused: true).outcome
    == :no_quorum
}
