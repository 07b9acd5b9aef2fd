// Replays the console's records, to find who came and went.
import ./chamber { Chamber, Direction }
import ./console { Record }
import ./rules { Member, MemberIndex }

// The record at index `at` left a member with no seat, or gave them one when they had none.
pub data Movement { at: Size, time: Moment, member: MemberIndex, direction: Direction }

pub fn movements(records: [Record], members: [Member]) -> List<Movement> {
  var room = Chamber(), found = List<Movement>()
  for at, record in records {
    for (member, direction) in room.movers(record.event, members) {
      found.push(Movement { at, time: record.time, member, direction })
    }

    room.apply(record.event, members)
  }

  found
}

// Returns the last movement of each member who was in a seat at one of two closes of voting, but
// not at the other. `from` and `to` are the indexes of those records.
pub fn lasting(movements: [Movement], from: Size, to: Size) -> List<Movement> {
  first = movements.partition_point(movement => movement.at < from)
  end = movements.partition_point(movement => movement.at < to)

  // A member leaves and joins by turns, so each second movement undoes the one before it.
  var kept = List<Movement>()
  for movement in movements[first..end] {
    if kept.find_where(earlier => earlier.member == movement.member) is some(undone) {
      _ = kept.remove(undone)
    } else {
      kept.push(movement)
    }
  }

  kept
}
