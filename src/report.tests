// Takes generated meetings from the console's bytes to the printed report, and compares the names
// and results with those of a plain model.
import ./console { Button, Event }
import ./fixtures {
  abandon, amendment, close, console_file, declare, leave, motion, open, press, sit,
}

const three_members = """
  \{"council": "Three",
   "members": [\{"name": "A", "cards": [0]}, \{"name": "B", "cards": [1]}, \{"name": "C", "cards": [2]}],
   "quorum": \{"needs": "more than 1/2", "counts_recused": false},
   "majorities": \{"ordinary": \{"needs": "more than 1/2", "of": "votes_cast"},
                  "charter": \{"needs": "at least 2/3", "of": "all_members"}}}
  """

const initials: List<Text> = ["A", "B", "C"]

type Slot = u16 where it <= 3    // A seat or a card. Nobody holds card 3.
type Number = u16 where it <= 1  // Question 1 amends question 0.

type Act =
  | sits(seat: Slot, card: Slot)
  | leaves(Slot)
  | presses(Slot, Button)
  | declares(Slot, Number)

// Each seat's button is pressed as voting opens, so that many votes are close ones.
data Round { question: Number, buttons: [Button; 4], acts: List<Act>, is_abandoned: Bool }

data Person { seat: Slot?, press: Button? = none, conflicts: List<Number> = [] }

fn Person.see(edit self, act: Act, own_card: Int) {
  match act {
    :sits(seat, card) if card == own_card => @seat = seat
    :sits(seat, _) | :leaves(seat) => if @seat == seat { @seat = none }
    :presses(seat, button) => if @seat == seat { @press = button }
    :declares(card, question) => if card == own_card { @conflicts.push(question) }
  }
}

fn Person.stance(self, question: Number) -> Text {
  if @conflicts.has(question) or @conflicts.has(0) {
    return if @seat is none { "recused and absent" } else { "recused" }
  }

  @press?.name else if @seat is none { "absent" } else { "not voting" }
}

fn expected_result(stances: [Text], question: Number) -> Text {
  (ayes, noes) = (stances.count(each => each == "yes"), stances.count(each => each == "no"))
  missing = stances.count(each => each == "absent" or each.starts_with("recused"))
  if missing > 1 { return "NOT DECIDED, as there was no quorum" }
  carries = if question == 0 { ayes >= 2 } else { ayes > noes }
  if carries { "CARRIED" } else { "LOST" }
}

fn Act.event(self) -> Event {
  match self {
    :sits(seat, card) => sit(seat, card)
    :leaves(seat) => leave(seat)
    :presses(seat, button) => press(seat, button)
    :declares(card, question) => declare(card, question)
  }
}

test "the printed roll calls and results match a plain model" (rounds: List<Round>, shown: Number) {
  var events: List<Event> = [
    sit(0, 0),
    sit(1, 1),
    sit(2, 2),
    motion(0, kind: "charter"),
    amendment(1, 0),
  ]
  var people = [Person { seat: 0 }, Person { seat: 1 }, Person { seat: 2 }]
  var expected_rows = List<Text>(), verdict = "NOT DECIDED, as no vote was completed"
  var stances = List<Text>()
  for round in rounds {
    events.push(open(round.question))
    for edit person in people { person.press = none }
    for act in List.filled_by(4, seat => Act.presses(u16(seat), round.buttons[seat])) + round.acts {
      events.push(act.event())
      for card, edit person in people { person.see(act, card) }
    }

    events.push(if round.is_abandoned { abandon(round.question) } else { close(round.question) })
    if round.question == shown and not round.is_abandoned {
      stances = people.map(person => person.stance(shown))
      for at, name in initials { expected_rows.push("    {name}  {stances[at]}") }
      verdict = expected_result(stances, shown)
    }
  }

  for at, stance in stances {
    if people[at].stance(shown).starts_with("recused") and not stance.starts_with("recused") {
      expected_rows.push("    {initials[at]} declared a conflict only after this vote closed")
    }
  }

  council = rules.parse(three_members)
  held = meeting.reconstruct(console.decode(console_file(events + [:adjourned])).records, council)
  var output = ""
  write(held, none, none, council, piece => output.add(piece.utf8_lossy()))
  section = output.split_text("\nQuestion ").list()[shown + 1]
  rows = section.lines().filter(line => line.words().first() is some("A" | "B" | "C"))
  expect rows.join("\n") == expected_rows.join("\n")
  expect section.contains("  Result: {verdict}\n")
}
