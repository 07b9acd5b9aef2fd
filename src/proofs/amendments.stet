// The proof that a question is amended by exactly the amendments that stood as carried.
part of amendments

// No amendment that stood as carried is left out, and no other is listed.
pub proof fn the_amendments_that_stood_are_listed(item: Item, held: Meeting, council: Rules) {
  require item.is_faithful(held.votes)

  claim if proceedings.items(held) returns ordered
      and Amendments(ordered) returns grouped
      and grouped.that_stood(item, council) returns listed {
    listed == ordered.filter(
      each => each.question.amends == item.question.number
        and results.had_carried(each.question, item.question, held, council)
    )
  }

  spec ordered = proceedings.items(held)
  spec number = item.question.number
  grouped_by_what_they_amend(ordered, number)
  prove every each in ordered {
    stood_as_carried(each, item.decision?.at, council)
      == results.had_carried(each.question, item.question, held, council)
  } by {
    judged_by_earlier_votes(each, item, held, council)
  }

  filter_twice(
    ordered,
    each => each.question.amends == number,
    each => stood_as_carried(each, item.decision?.at, council),
  )
}

proof fn grouped_by_what_they_amend(ordered: [Item], number: QuestionNumber) {
  claim identical(
    Amendments(ordered).to(number),
    ordered.filter(each => each.question.amends == number),
  )

  spec all = ordered.filter(item => item.question.amends is not none)
  filter_twice(
    ordered,
    each => each.question.amends is not none,
    each => each.question.amends == number,
  )
  filter_same(
    ordered,
    each => each.question.amends is not none and each.question.amends == number,
    each => each.question.amends == number,
  )
  prove identical(
    all.filter(each => each.question.amends == number),
    ordered.filter(each => each.question.amends == number),
  )
  prove identical(
    Amendments(ordered).by_what_they_amend.get(number) else [],
    all.filter(each => each.question.amends == number),
  )
  prove identical(
    Amendments(ordered).to(number),
    all.filter(each => each.question.amends == number),
  )
}

proof fn judged_by_earlier_votes(amendment: Item, item: Item, held: Meeting, council: Rules) {
  require amendment.is_faithful(held.votes) and item.is_faithful(held.votes)

  claim stood_as_carried(amendment, item.decision?.at, council)
    == results.had_carried(amendment.question, item.question, held, council)

  spec number = amendment.question.number
  spec close = item.decision?.at
  spec all = held.votes.filter(vote => if close is some(at) { vote.at() < at } else { true })
  spec own = amendment.votes.filter(vote => if close is some(at) { vote.at() < at } else { true })
  filter_twice(
    held.votes,
    vote => vote.question == number,
    vote => if close is some(at) { vote.at() < at } else { true },
  )
  filter_twice(
    held.votes,
    vote => if close is some(at) { vote.at() < at } else { true },
    vote => vote.question == number,
  )
  prove own == all.filter(vote => vote.question == number)
  prove meeting.deciding_vote(own, number) == meeting.deciding_vote(all, number)
}

proof fn filter_twice<T: Exact>(all: [T], first: fn(T) -> Bool, second: fn(T) -> Bool) {
  claim identical(
    all.filter(first).filter(second),
    all.filter(each => first(each) and second(each)),
  )

  if all.size > 0 { filter_twice(all[..all.size - 1], first, second) }
}
