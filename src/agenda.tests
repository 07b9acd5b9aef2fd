import ./fixtures { amendment, council, declare, motion }

// 3 amends 2, which amends 1. 4 also amends 1, and 5 is another matter.
const business: List<Event> = [
  motion(1),
  amendment(2, 1),
  amendment(3, 2),
  amendment(4, 1),
  motion(5),
]

// Returns who is recused from each of the five questions.
fn recusals(events: [Event]) -> List<List<MemberIndex>> {
  var agenda = Agenda()
  for event in events { agenda.apply(event, council().members) }
  agenda.questions.map(question => agenda.recused_from(question.number).keys().sorted())
}

test "a conflict on a motion covers all of its amendments, even if it's declared first" {
  expect recusals(business + [declare(102, 1)]) == [[1], [1], [1], [1], []]
  expect recusals([declare(102, 1)] + business) == [[1], [1], [1], [1], []]
}

test "a conflict on an amendment doesn't cover the motion or its other amendments" {
  expect recusals(business + [declare(101, 2), declare(103, 3)]) == [[], [0], [0, 2], [], []]
}

test "a card that nobody holds recuses nobody" {
  expect recusals(business + [declare(999, 1)]) == [[], [], [], [], []]
}
