// What the records mean, for claims. Each answer is found by looking back from the latest record,
// where the program goes forward and keeps state.
import ./console { Button, QuestionNumber, Record, Seat }
import ./rules { Member, MemberIndex, holder }

// The member whose card was last inserted in a seat, unless it was removed or they have moved.
pub spec fn occupant(records: [Record], members: [Member], seat: Seat) -> MemberIndex? {
  last = records.last() else return none
  before = occupant(records[..records.size - 1], members, seat)
  match last.event {
    :card_inserted(place, card) if place == seat => holder(members, card)
    :card_inserted(_, card) if holder(members, card) == before => none
    :card_removed(place) if place == seat => none
    else => before
  }
}

// The last button that was pressed, since voting opened, at a seat that the member was in just
// then.
pub spec fn last_press(records: [Record], members: [Member], member: MemberIndex) -> Button? {
  last = records.last() else return none
  earlier = records[..records.size - 1]
  match last.event {
    :opened(_) => none
    :pressed(seat, button) if occupant(earlier, members, seat) == member => button
    else => last_press(earlier, members, member)
  }
}
