// Replays the console's records, to find who came and went.
import ./chamber { Chamber, Direction }
import ./console { Record }
import ./history
import ./rules { Member, MemberIndex }

// The record at index `at` left a member with no seat, or gave them one when they had none.
pub data Movement { at: Size, time: Moment, member: MemberIndex, direction: Direction }

// Says that a movement is what its record did to its member.
spec fn Movement.is_faithful(self, records: [Record], members: [Member]) -> Bool {
  @at < records.size
    and @time == records[@at].time
    and history.is_seated(records[..@at], members, @member) == (@direction is :left)
    and history.is_seated(records[..@at + 1], members, @member) == (@direction is :joined)
}

// Says that there's a movement for each record that changes whether a member is in a seat.
spec fn are_complete(found: [Movement], records: [Record], members: [Member]) -> Bool {
  every at in 0..records.size {
    every member: MemberIndex {
      if history.is_seated(records[..at], members, member)
          != history.is_seated(records[..at + 1], members, member) {
        any movement in found { movement.at == at and movement.member == member }
      }
    }
  }
}

pub fn movements(records: [Record], members: [Member]) -> List<Movement> {
  claim every movement in result { movement.is_faithful(records, members) }
  claim are_complete(result, records, members)

  var room = Chamber(), found = List<Movement>()
  for at, record in records {
    invariant room.follows(records[..at], members)
    invariant every movement in found { movement.is_faithful(records, members) }
    invariant are_complete(found, records[..at], members)

    movers = room.movers(record.event, members)
    found.append(movers.map(((member, direction)) => Movement {
      at,
      time: record.time,
      member,
      direction,
    }))

    room.apply(record.event, members)
  }

  found
}

// Returns the last movement of each member who was in a seat at one of two closes of voting, but
// not at the other. `from` and `to` are the indexes of those records.
pub fn lasting(movements: [Movement], from: Size, to: Size) -> List<Movement> {
  first = movements.partition_point(movement => movement.at < from)
  end = movements.partition_point(movement => movement.at < to)

  // A member leaves and joins by turns, so each second movement undoes the one before it.
  var kept = List<Movement>()
  for movement in movements[first..end] {
    if kept.find_where(earlier => earlier.member == movement.member) is some(undone) {
      _ = kept.remove(undone)
    } else {
      kept.push(movement)
    }
  }

  kept
}
