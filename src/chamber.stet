// Follows who is in which seat, and what each member has pressed since voting last opened.
import ./console { Button, Event, Record, Seat }
import ./history
import ./rules { Member, MemberIndex, holder }
import ./tally { Position, RollCall }

// A seat that's empty, or holds a card that nobody owns, isn't in `seats`. Presses are kept by
// member and not by seat, so they go with a member who moves.
pub type Chamber {
  seats: Map<Seat, MemberIndex> = Map(),
  presses: Map<MemberIndex, Button> = Map(),
}

pub type Direction = left | joined

// Says that this is the chamber as these records leave it.
pub spec fn Chamber.follows(self, records: [Record], members: [Member]) -> Bool {
  (every seat: Seat { @seats.get(seat) == history.occupant(records, members, seat) })
    and (every member: MemberIndex {
      @presses.get(member) == history.last_press(records, members, member)
    })
}

pub fn Chamber.new() -> Chamber { Chamber {} }

pub fn Chamber.occupant(self, seat: Seat) -> MemberIndex? { @seats.get(seat) }

pub fn Chamber.has_pressed(self, member: MemberIndex) -> Bool { @presses.has(member) }

// Returns whom an event would leave with no seat, and then whom it would seat when they had none.
pub fn Chamber.movers(self, event: Event, members: [Member]) -> List<(MemberIndex, Direction)> {
  claim every records: List<Record> {
    if records.last() is some(last)
        and last.event == event
        and @follows(records[..records.size - 1], members) {
      every member: MemberIndex {
        result.has((member, :left))
            == (history.is_seated(records[..records.size - 1], members, member)
              and not history.is_seated(records, members, member))
          and result.has((member, :joined))
            == (not history.is_seated(records[..records.size - 1], members, member)
              and history.is_seated(records, members, member))
      }
    }
  } by {
    prove every member: MemberIndex {
      if records.size > 0 {
        history.is_seated(records, members, member) == history.seated_after(
          records[..records.size - 1],
          members,
          member,
          records[records.size - 1].event,
        )
      }
    } by {
      history.who_is_seated(records, members, member)
    }
  }

  (seat, newcomer): (Seat, MemberIndex?) = match event {
    :card_inserted(place, card) => (place, holder(members, card))
    :card_removed(place) => (place, none)
    else => return []
  }

  var movers = List<(MemberIndex, Direction)>()
  if @occupant(seat) is some(member) and newcomer != member { movers.push((member, :left)) }
  if newcomer is some(member) and not @seats.any((_, seated) => seated == member) {
    movers.push((member, :joined))
  }

  movers
}

pub fn Chamber.apply(edit self, event: Event, members: [Member]) {
  claim every records: List<Record> {
    if records.last() is some(last)
        and last.event == event
        and (old self).follows(records[..records.size - 1], members) {
      @follows(records, members)
    }
  }

  // A press from a seat with no identified member changes nothing for anyone.
  claim if event is :pressed(seat, _) and not (old @seats).has(seat) { identical(self, old self) }

  match event {
    :card_inserted(seat, card) => if holder(members, card) is some(member) {
      // A card that the member left behind in another seat no longer speaks for them.
      @seats.retain((_, seated) => seated != member)
      @seats[seat] = member
    } else {
      _ = @seats.swap_remove(seat)
    }
    :card_removed(seat) => _ = @seats.swap_remove(seat)
    :pressed(seat, button) => if @occupant(seat) is some(member) { @presses[member] = button }
    :opened(_) => @presses.clear()
    :moved(_) | :conflict_declared(_, _) | :closed(_) | :abandoned(_) | :adjourned => {}
  }
}

pub fn Chamber.roll_call(self, member_count: Size, recused: Set<MemberIndex>) -> RollCall {
  seated = Set.of(@seats.values())
  List.filled_by(
    member_count,
    member => position(recused.has(member), @presses.get(member), seated.has(member)),
  )
}

// Returns the members whose press counts in a roll call, but who are now in no seat.
pub fn Chamber.departed(self, roll_call: [Position]) -> List<MemberIndex> {
  claim every member, position in roll_call {
    result.has(member)
      == (position.button is not none and not any seat: Seat { @seats.get(seat) == member })
  }

  seated = Set.of(@seats.values())
  var members = List<MemberIndex>()
  for member, position in roll_call {
    if position.button is not none and not seated.has(member) { members.push(member) }
  }

  members
}

table position(is_recused: Bool, press: Button?, is_seated: Bool) -> Position {
  true  | _              | true  => :recused
  true  | _              | false => :recused_absent
  false | some(:yes)     | _     => :yes
  false | some(:no)      | _     => :no
  false | some(:abstain) | _     => :abstain
  false | none           | true  => :not_voting
  false | none           | false => :absent
}
