import ./fixtures { council, leave, open, press, sit }

// Returns where the first two members stand after these events.
fn positions(events: [Event], recused: [MemberIndex] = []) -> RollCall {
  var chamber = Chamber()
  for event in events { chamber.apply(event, council().members) }
  chamber.roll_call(2, Set.of(recused))
}

test "the last press counts" {
  expect positions([sit(1, 101), open(1), press(1, :yes), press(1, :no)]) == [:no, :absent]
}

test "a press from before voting opened doesn't count" {
  expect positions([sit(1, 101), press(1, :yes), open(1)]) == [:not_voting, :absent]
}

test "a member who presses from two seats counts once" {
  expect positions([sit(1, 101), open(1), press(1, :yes), leave(1), sit(2, 101), press(2, :no)])
    == [:no, :absent]
}

test "a press stays with its member, and not with the seat" {
  expect positions([sit(1, 101), open(1), press(1, :yes), sit(1, 102)]) == [:yes, :not_voting]
}

test "a seat that a member has left no longer speaks for them" {
  departure = each(leave(1), sit(1, 999), sit(2, 101), sit(2, 201))
  expect positions([sit(1, 101), open(1), press(1, :yes), departure, press(1, :no)])
    == [:yes, :absent]
}

test "a press from an empty seat doesn't go to whoever sits there next" {
  expect positions([open(1), press(1, :yes), sit(1, 101)]) == [:not_voting, :absent]
}

test "a recused member's press isn't counted" {
  expect positions([sit(1, 101), open(1), press(1, :yes)], recused: [0, 1])
    == [:recused, :recused_absent]
}
