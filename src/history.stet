// What the records mean, for claims. Each answer is found by looking back from the latest record,
// where the program goes forward and keeps state.
import ./console { Button, Event, Question, QuestionNumber, Record, Seat }
import ./rules { Member, MemberIndex, Rules, holder }

// The member whose card was last inserted in a seat, unless it was removed or they have moved.
pub spec fn occupant(records: [Record], members: [Member], seat: Seat) -> MemberIndex? {
  last = records.last() else return none
  before = occupant(records[..records.size - 1], members, seat)
  match last.event {
    :card_inserted(place, card) if place == seat => holder(members, card)
    :card_inserted(_, card) if holder(members, card) == before => none
    :card_removed(place) if place == seat => none
    else => before
  }
}

// The last button that was pressed, since voting opened, at a seat that the member was in just
// then.
pub spec fn last_press(records: [Record], members: [Member], member: MemberIndex) -> Button? {
  last = records.last() else return none
  earlier = records[..records.size - 1]
  match last.event {
    :opened(_) => none
    :pressed(seat, button) if occupant(earlier, members, seat) == member => button
    else => last_press(earlier, members, member)
  }
}

// Says that some button was pressed since voting opened, at any seat and by anyone.
pub spec fn has_press(records: [Record]) -> Bool {
  last = records.last() else return false
  match last.event {
    :opened(_) => false
    :pressed(_, _) => true
    else => has_press(records[..records.size - 1])
  }
}

// Says that, since voting opened, a button was pressed at this seat while no member was in it.
pub spec fn has_unidentified_press(records: [Record], members: [Member], seat: Seat) -> Bool {
  last = records.last() else return false
  earlier = records[..records.size - 1]
  match last.event {
    :opened(_) => false
    :pressed(place, _) if place == seat and occupant(earlier, members, seat) is none => true
    else => has_unidentified_press(earlier, members, seat)
  }
}

pub spec fn is_seated(records: [Record], members: [Member], member: MemberIndex) -> Bool {
  any seat: Seat { occupant(records, members, seat) == member }
}

proof fn nobody_has_two_seats(records: [Record], members: [Member]) {
  claim every one: Seat {
    every other: Seat {
      if occupant(records, members, one) is some(member)
          and occupant(records, members, other) == member {
        one == other
      }
    }
  }

  if records.size > 0 { nobody_has_two_seats(records[..records.size - 1], members) }
}

// A member is seated by inserting their card, and stays so until their own seat's card changes.
pub spec fn seated_after(
  before: [Record],
  members: [Member],
  member: MemberIndex,
  next: Event,
) -> Bool {
  was_seated = is_seated(before, members, member)
  match next {
    :card_inserted(seat, card) =>
      holder(members, card) == member or (was_seated and occupant(before, members, seat) != member)
    :card_removed(seat) => was_seated and occupant(before, members, seat) != member
    else => was_seated
  }
}

pub proof fn who_is_seated(records: [Record], members: [Member], member: MemberIndex) {
  require records.size > 0

  spec before = records[..records.size - 1]
  claim is_seated(records, members, member)
    == seated_after(before, members, member, records[records.size - 1].event)

  nobody_has_two_seats(before, members)
}

pub spec fn questions(records: [Record]) -> [Question] {
  last = records.last() else return []
  before = questions(records[..records.size - 1])
  if last.event is :moved(question) { before + [question] } else { before }
}

// The question that this one amends, then the one which that amends, and so on.
pub spec fn what_it_amends(moved: [Question], number: QuestionNumber) -> [QuestionNumber] {
  last = moved.last() else return []
  earlier = moved[..moved.size - 1]
  if last.number != number { return what_it_amends(earlier, number) }
  if last.amends is some(amended) { [amended] + what_it_amends(earlier, amended) } else { [] }
}

pub spec fn has_declared(
  records: [Record],
  members: [Member],
  member: MemberIndex,
  number: QuestionNumber,
) -> Bool {
  last = records.last() else return false
  (last.event is :conflict_declared(card, named)
      and named == number
      and holder(members, card) == member)
    or has_declared(records[..records.size - 1], members, member, number)
}

pub spec fn is_recused(
  records: [Record],
  members: [Member],
  member: MemberIndex,
  number: QuestionNumber,
) -> Bool {
  has_declared(records, members, member, number)
    or any amended in what_it_amends(questions(records), number) {
      has_declared(records, members, member, amended)
    }
}

pub spec fn was_moved(records: [Record], number: QuestionNumber) -> Bool {
  any question in questions(records) { question.number == number }
}

// The question that's being voted on.
pub spec fn open_question(records: [Record]) -> QuestionNumber? {
  last = records.last() else return none
  match last.event {
    :opened(number) => number
    :closed(_) | :abandoned(_) => none
    else => open_question(records[..records.size - 1])
  }
}

// Says that FORMAT.md lets this event come next. Cards, presses and conflicts may come at any time.
pub spec fn allows(records: [Record], next: Event, council: Rules) -> Bool {
  match next {
    :moved(question) => not was_moved(records, question.number)
      and council.majorities.has(question.kind)
      and (if question.amends is some(amended) { was_moved(records, amended) } else { true })
    :opened(number) => was_moved(records, number) and open_question(records) is none
    :closed(number) | :abandoned(number) => open_question(records) == number
    else => true
  }
}

pub spec fn is_valid(records: [Record], council: Rules) -> Bool {
  every at, record in records { allows(records[..at], record.event, council) }
}
