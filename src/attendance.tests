import ./console { Event }
import ./fixtures { council, leave, sit, timed }

// Returns who came and went, after the first two members had sat down.
fn movers(events: [Event]) -> List<(MemberIndex, Direction)> {
  found = movements(timed([sit(1, 101), sit(2, 102)] + events), council().members)
  found[2..].map(movement => (movement.member, movement.direction))
}

test "a member leaves when their card is removed or displaced, and before the newcomer joins" {
  expect movers([each(leave(1), sit(1, 999)), leave(1)]) == [(0, :left)]
  expect movers([sit(2, 103)]) == [(1, :left), (2, :joined)]
  expect movers([leave(1), sit(2, 201)]) == [(0, :left), (1, :left), (0, :joined)]
}

test "moving straight to another seat is neither leaving nor joining" {
  expect movers([sit(each(1, 3), each(101, 201))]).is_empty()
  expect movers([sit(3, 101), each(leave(1), sit(1, 999))]).is_empty()
  expect movers([sit(2, 101)]) == [(1, :left)]
}
