import ./fixtures { abandon, amendment, close, council, declare, motion, open, press, sit, timed }

fn meeting_of(events: [Event]) -> Meeting {
  reconstruct(timed([sit(1, 101), sit(2, 102), motion(1)] + events), council())
}

// Returns where the first two members stood in the vote that decides question 1.
fn decided(events: [Event]) -> RollCall? {
  held = meeting_of(events)
  deciding = try deciding_vote(held.votes, QuestionNumber(1))
  copy deciding.roll_call[..2]
}

const first_vote: List<Event> = [open(1), press(1, :yes), press(2, :no), close(1)]

test "a press after voting has closed doesn't count" {
  expect decided(first_vote + [press(1, :no)]) is some([:yes, :no])
}

test "a vote that's taken again starts afresh, and replaces the first" {
  events = first_vote + [open(1), press(2, :yes), close(1)]
  expect decided(events) is some([:not_voting, :yes])
  expect meeting_of(events).votes.size == 2
}

test "any press makes a retake decide, even one that isn't counted" {
  expect decided(first_vote + [open(1), press(9, :yes), close(1)])
    is some([:not_voting, :not_voting])
  expect decided(first_vote + [declare(101, 1), open(1), press(1, :yes), close(1)])
    is some([:recused, :not_voting])
}

test "a retake is empty, whatever was pressed before it opened or after it closed" {
  before: List<Event> = each([], [press(1, :no)], [open(1), press(1, :no), abandon(1)])
  expect decided(first_vote + before + [open(1), sit(3, 101), close(1), press(2, :yes)])
    is some([:yes, :no])
}

test "a vote that doesn't close decides nothing" {
  expect decided([open(1), press(1, :yes)]) is none
  expect decided(first_vote + [open(1), press(1, :no), each(abandon(1), :adjourned)])
    is some([:yes, :no])
  expect meeting_of([open(1), abandon(1), open(1)]).votes.map(vote => vote.ending)
    is [:abandoned(_), :left_open(_)]
}

test "a conflict that's declared during a vote cancels the member's press" {
  expect decided([open(1), press(1, :yes), declare(101, 1), close(1)])
    is some([:recused, :not_voting])
}

test "a conflict that's declared after a vote only applies if it's taken again" {
  expect decided(first_vote + [declare(101, 1)]) is some([:yes, :no])
  expect decided(first_vote + [declare(101, 1)] + first_vote) is some([:recused, :no])
}

fn refusal(events: [Event]) -> Text {
  _ = meeting_of(events) catch e { return "{e}" }
  "accepted"
}

test "records that contradict each other or the rules are refused" {
  expect refusal([motion(1)]) == "record 4: question 1 was already moved"
  expect refusal([each(amendment(2, 2), amendment(3, 2), open(2))])
    == "record 4: question 2 hasn't been moved"
  expect refusal([motion(2), open(1), open(each(1, 2))])
    == "record 6: voting on question 1 is still open"
  expect refusal([each(close(1), abandon(1))]) == "record 4: voting on question 1 isn't open"
  expect refusal([motion(2), open(1), close(2)]) == "record 6: voting on question 2 isn't open"
  expect refusal([motion(2, kind: "budget")])
    == `record 4: the rules have no majority for questions of the kind "budget"`
}

test "an unusual meeting is accepted if nothing in it is contradictory" {
  expect reconstruct([], council()) succeeds
  expect refusal([declare(101, 9), declare(101, 9), press(9, :yes), sit(1, 101)]) == "accepted"
  expect refusal([open(1), amendment(2, 1), motion(0), close(1)]) == "accepted"
  expect refusal(first_vote + [amendment(0, 1), open(0), abandon(0)] + first_vote) == "accepted"
}
