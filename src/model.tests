// A plain model of a meeting, which works out its whole report and minutes without any of the
// program's logic.
import ./console { Button, Event }
import ./fixtures { abandon, close, declare, leave, open, press, sit }
import ./tally { Position }

pub const initials: List<Text> = ["A", "B", "C", "D"]

// The questions' numbers, in the order that they're moved
pub const numbers: List<u16> = [7, 0, 65_535, 2]

// No question has these.
const unused_numbers: List<u16> = [1, 8, 11, 65_534]

pub type Index = Int where 0 <= it <= 3  // A member's or a question's place in those lists
pub type Slot = u16 where it <= 5  // A seat or a card. Nobody holds card 4, and 5 is A's spare.

pub table Share   | is_strict: Bool | above: Int | below: Int {
  over_half       | true            | 1          | 2
  half            | false           | 1          | 2
  two_thirds      | false           | 2          | 3
  over_two_thirds | true            | 2          | 3
  a_third         | false           | 1          | 3
  everyone        | false           | 1          | 1
  nobody          | false           | 0          | 1
}

pub table Base     | words: Str {
  votes_cast       | "votes cast"
  present          | "members present and not recused"
  eligible_members | "members not recused"
  all_members      | "members"
}

// A question amends the one that was moved `back` places before it, if there is one.
pub data Item { back: Index, share: Share, base: Base }
pub data Setup { quorum: Share, counts_recused: Bool, items: [Item; 4] }

pub type Act =
  | sits(seat: Slot, card: Slot)
  | leaves(Slot)
  | presses(Slot, Button)
  | declares(card: Slot, question: Index)
  | declares_unused(card: Slot, number: Index)

// What's pressed as voting opens. Four seats' buttons make many votes close ones. One seat's may be
// the only press, and not be counted.
pub type Opening = four_seats([Button; 4]) | one_seat(Slot, Button) | no_seat

pub data Round {
  question: Index,
  opening: Opening,
  during: List<Act>,
  is_abandoned: Bool,
  afterward: List<Act>,
}

pub type Clerk = jo | sam
pub type Reason = slipped | misheard

pub data Request {
  question: Index,
  member: Index,
  position: Position,
  clerk: Clerk,
  reason: Reason,
}

data Person {
  seat: Slot?,
  press: Button? = none,
  conflicts: List<Index> = [],
  has_sat: Bool = false,
  left: Stamp? = none,    // the last record that left them with no seat
  joined: Stamp? = none,  // the last that gave them one when they had none
}

data Stamp { record_number: Int, clock: Text }

// A vote that didn't close has no stances.
data Poll {
  question: Index,
  ending: Text,
  stances: List<Text> = [],
  people: List<Person> = [],  // as they were at the close
  press_count: Int = 0,
  lost_presses: List<Slot> = [],
}

pub type Model {
  pub readonly setup: Setup,
  pub readonly events: List<Event> = [],
  people: List<Person>,
  moved_count: Size = 0,
  voting_on: Index? = none,
  press_count: Int = 0,           // since voting opened
  lost_presses: List<Slot> = [],  // the seat of each of those that was nobody's
  polls: List<Poll> = [],
  notes: Text = "",
  unapplied: Text = "",  // the notes on conflicts that had no effect
  granted: List<Request> = [],
}

// ## The rules

fn Share.words(self) -> Text {
  "{if @is_strict { "more than" } else { "at least" }} {@above}/{@below}"
}

fn Share.needed(self, total: Int) -> Int {
  var count = 0
  while count * @below < total * @above or (@is_strict and count * @below == total * @above) {
    count += 1
  }

  count
}

pub fn Setup.rules_file(self) -> Text {
  majorities = List.filled_by(4, at => {
    item = @items[at]
    "\"kind {at}\": \{\"needs\": \"{item.share.words()}\", \"of\": \"{item.base.name}\"}"
  })

  """
    \{"council": "Four",
     "members": [\{"name": "A", "cards": [0, 5]}, \{"name": "B", "cards": [1]},
                 \{"name": "C", "cards": [2]}, \{"name": "D", "cards": [3]}],
     "quorum": \{"needs": "{@quorum.words()}", "counts_recused": {@counts_recused}},
     "majorities": \{{majorities.join(", ")}}}
    """
}

fn Setup.parent(self, question: Index) -> Index? {
  back = @items[question].back
  if back == 0 { none } else { Index.of(question - back) }
}

table owner(card: Slot) -> Index? {
  0 or 5 => 0
  1      => 1
  2      => 2
  3      => 3
  else   => none
}

// ## The meeting

// With `is_cut_off`, the meeting is adjourned during its last vote.
// Only the first `seated_count` members are there at the start.
pub fn Model.new(setup: Setup, rounds: [Round], is_cut_off: Bool, seated_count: Int = 4) -> Model {
  var model = Model { setup, people: List.filled(4, Person { seat: none }) }
  for seat in 0..seated_count { model.act(:sits(u16(seat), u16(seat))) }
  for at, round in rounds { model.hold(round, is_cut_off and at == rounds.size - 1) }
  model.move_up_to(3)
  model.events.push(:adjourned)
  if model.voting_on is some(question) {
    model.polls.push(Poll {
      question,
      ending: "still open when the records end at {model.clock()}",
    })
  }

  model
}

fn Model.move_up_to(edit self, last: Index) {
  while @moved_count <= last {
    at = Index(@moved_count)
    @events.push(:moved(console.Question {
      number: console.QuestionNumber(numbers[at]),
      amends: @setup.parent(at).map(parent => console.QuestionNumber(numbers[parent])),
      kind: "kind {at}",
      title: "Title {at}",
    }))

    @moved_count += 1
  }
}

fn Model.hold(edit self, round: Round, is_cut_off: Bool) {
  question = round.question
  @move_up_to(question)
  @events.push(open(numbers[question]))
  @voting_on = question
  for edit person in @people { person.press = none }
  @press_count = 0
  @lost_presses = []
  match round.opening {
    :four_seats(buttons) => for seat, button in buttons { @act(:presses(u16(seat), button)) }
    :one_seat(seat, button) => @act(:presses(seat, button))
    :no_seat => {}
  }

  for act in round.during { @act(act) }
  if is_cut_off { return }

  if round.is_abandoned {
    @events.push(abandon(numbers[question]))
    @polls.push(Poll { question, ending: "abandoned at {@clock()}" })
  } else {
    @close_vote(question)
  }

  @voting_on = none
  for act in round.afterward { @act(act) }
}

fn Model.close_vote(edit self, question: Index) {
  @events.push(close(numbers[question]))
  stances = @people.map(person => @stance(person, question))
  @polls.push(Poll {
    question,
    ending: "closed at {@clock()}",
    stances,
    people: @people,
    press_count: @press_count,
    lost_presses: @lost_presses,
  })

  for at, name in initials {
    if stances[at].starts_with("recused") and @people[at].press is not none {
      @note("Not counted: a press on question {numbers[question]} by {name}, who is recused")
    }
  }
}

fn Model.act(edit self, act: Act) {
  had_seat = @people.map(person => person.seat is not none)
  @carry_out(act)
  stamp = Stamp { record_number: @events.size, clock: @clock() }
  for member, edit person in @people {
    if had_seat[member] and person.seat is none { person.left = stamp }
    if not had_seat[member] and person.seat is not none { person.joined = stamp }
  }
}

fn Model.carry_out(edit self, act: Act) {
  match act {
    :sits(seat, card) => {
      @events.push(sit(seat, card))
      @vacate(seat)
      if owner(card) is some(member) {
        @people[member].seat = seat
        @people[member].has_sat = true
      } else {
        @note("Card {card} in seat {seat} belongs to no member")
      }
    }
    :leaves(seat) => {
      @events.push(leave(seat))
      @vacate(seat)
    }
    :presses(seat, button) => {
      @events.push(press(seat, button))
      @press_count += 1
      question = @voting_on
        else return @note("Not counted: {button.name} from seat {seat}, with no vote open")
      if @people.find_where(person => person.seat == seat) is some(member) {
        @people[member].press = button
      } else {
        @lost_presses.push(seat)
        @note(
          "Not counted: {button.name} on question {numbers[question]} from seat {seat}, with no identified member"
        )
      }
    }
    :declares(card, question) => {
      @events.push(declare(card, numbers[question]))
      member = owner(card) else return @not_applied(card, numbers[question])
      @people[member].conflicts.push(question)
      @note("{initials[member]} declared a conflict on question {numbers[question]}")
    }
    :declares_unused(card, at) => {
      @events.push(declare(card, unused_numbers[at]))
      @not_applied(card, unused_numbers[at])
    }
  }
}

fn Model.not_applied(edit self, card: Slot, number: u16) {
  words = "Not applied: a conflict on question {number} for " + match owner(card) {
    some(member) => "{initials[member]}, as these records have no such question"
    none => "card {card}, which belongs to no member"
  }

  @note(words)
  @unapplied.add("{@clock()}  {words} (record {@events.size})\n")
}

fn Model.vacate(edit self, seat: Slot) {
  for edit person in @people {
    if person.seat == seat { person.seat = none }
  }
}

fn Model.has_conflict(self, person: Person, question: Index) -> Bool {
  person.conflicts.has(question)
    or (@setup.parent(question) is some(parent) and @has_conflict(person, parent))
}

fn Model.stance(self, person: Person, question: Index) -> Text {
  if @has_conflict(person, question) {
    return if person.seat is none { "recused and absent" } else { "recused" }
  }

  person.press?.name else if person.seat is none { "absent" } else { "not voting" }
}

// Returns the place of the deciding vote, among all the votes on one question.
fn decider(polls: [Poll]) -> Int? {
  var found: Int? = none
  for at, poll in polls {
    is_slip = poll.press_count == 0 and polls.any(other => other.press_count > 0)
    if not poll.stances.is_empty() and not is_slip { found = at }
  }

  found
}

// Returns the time of the latest event. They're ten seconds apart, from 19:00.
fn Model.clock(self) -> Text {
  seconds = 19 * 3600 + 10 * (@events.size - 1)
  [seconds / 3600 % 24, seconds / 60 % 60, seconds % 60].map(part => part.zero_pad(2)).join(":")
}

fn Model.note(edit self, words: Str) {
  @notes.add("  {@clock()}  {words} (record {@events.size})\n")
}

// ## The corrections

// Returns "refused", or "added" or "repeats" and the correction's number.
pub fn Model.correct(edit self, request: Request) -> Text {
  stances = @corrected(request.question, @granted) else return "refused"
  if stances[request.member] != request.stance() {
    @granted.push(request)
    return "added {@granted.size}"
  }

  latest = @granted.find_last_where(
    each => each.question == request.question and each.member == request.member
  )
  if latest is some(at) and @granted[at] == request { "repeats {at + 1}" } else { "refused" }
}

fn Model.corrected(self, question: Index, requests: [Request]) -> List<Text>? {
  polls = @polls.filter(poll => poll.question == question)
  poll = polls[try decider(polls)]
  var stances = copy poll.stances
  for request in requests {
    if request.question == question { stances[request.member] = request.stance() }
  }

  stances
}

fn Request.stance(self) -> Text {
  match @position {
    :not_voting => "not voting"
    :recused_absent => "recused and absent"
    else => @position.name
  }
}

// ## The report

pub fn Model.report(self) -> Text {
  var text = "Four, meeting of 2027-01-05\n"
  for question in 0..4 {
    text.add(@section(question))
    if @granted.any(request => request.question == question) {
      text.add("  A clerk has corrected this roll call. See the corrections below.\n")
    }
  }

  if not @notes.is_empty() { text.add("\nNotes\n{@notes}") }
  text + @corrections()
}

fn Model.corrections(self) -> Text {
  if @granted.is_empty() { return "\nThere are no corrections.\n" }

  var text = "\nCorrections\n", questions = List<Index>()
  for at, request in @granted {
    text.add("\n" + @correction(at))
    questions.push_unique(request.question)
  }

  for question in questions {
    stances = @corrected(question, @granted) else panic("it was granted")
    (figures, outcome) = @setup.count(stances, @setup.items[question])
    text.add("\n  Question {numbers[question]}, as corrected\n{figures}")
    text.add("    The result would be: {outcome}\n")
  }

  text
}

fn Model.correction(self, at: Int) -> Text {
  request = @granted[at]
  before = @corrected(request.question, @granted[..at]) else panic("it was granted")
  "  Correction {at + 1}, by {request.clerk.name} on 1970-01-01 at 00:00:00 UTC\n"
    + "    Question {numbers[request.question]}: {initials[request.member]}, "
    + "from \"{before[request.member]}\" to \"{request.stance()}\"\n"
    + "    Reason: {request.reason.name}\n"
}

fn Model.heading(self, question: Index) -> Text {
  item = @setup.items[question]
  form = if @setup.parent(question) is some(parent) {
    "Amendment to question {numbers[parent]}"
  } else {
    "Motion"
  }

  "\nQuestion {numbers[question]}: Title {question}\n"
    + "  {form} (kind {question}), needing {item.share.words()} of the {item.base.words}\n"
}

fn Model.section(self, question: Index) -> Text {
  item = @setup.items[question]
  var text = @heading(question)
  polls = @polls.filter(poll => poll.question == question)
  var verdict = "NOT DECIDED, as no vote was completed"
  for at, poll in polls {
    text.add("\n  Vote {at + 1}, {poll.ending}")
    if poll.stances.is_empty() {
      text.add("\n")
      continue
    }

    deciding = decider(polls) else panic("this vote closed")
    if at < deciding { text.add(", REPLACED by a later vote") }
    if at > deciding { text.add(", DISREGARDED, as no button was pressed") }
    text.add("\n")
    for member, name in initials { text.add("    {name}  {poll.stances[member]}\n") }
    (figures, outcome) = @setup.count(poll.stances, item)
    text.add(figures)
    if at == deciding {
      verdict = outcome
      text.add(@late_conflicts(poll) + poll.leavers())
    }
  }

  text + "\n  Result: {verdict}\n"
}

fn Model.late_conflicts(self, poll: Poll) -> Text {
  var text = ""
  for member, person in @people {
    if @has_conflict(person, poll.question) and not poll.stances[member].starts_with("recused") {
      text.add("    {initials[member]} declared a conflict only after this vote closed\n")
    }
  }

  text
}

fn Poll.leavers(self) -> Text {
  var text = ""
  for member, name in initials {
    if @stances[member] is "yes" | "no" | "abstain" and @people[member].seat is none {
      text.add("    {name} is counted, but was in no seat when this vote closed\n")
    }
  }

  text
}

// Returns the Count, Quorum and Majority lines, and the result.
fn Setup.count(self, stances: [Text], item: Item) -> (Text, Text) {
  var totals = Map<Text, Int>(), shown = List<Text>()
  for at, stance in [
    "yes", "no", "abstain", "not voting", "recused", "recused and absent", "absent",
  ] {
    totals[stance] = stances.count(each => each == stance)
    if at < 3 or totals[stance] > 0 { shown.push("{totals[stance]} {stance}") }
  }

  ayes = totals["yes"]
  taking_part = ayes + totals["no"] + totals["abstain"] + totals["not voting"]
  attending = taking_part + if @counts_recused { totals["recused"] } else { 0 }
  base = match item.base {
    :votes_cast => ayes + totals["no"]
    :present => taking_part
    :eligible_members => taking_part + totals["absent"]
    :all_members => 4
  }

  (quorum, majority) = (@quorum.needed(4), max(item.share.needed(base), 1))
  figures = "    Count: {shown.join(", ")}\n"
    + "    Quorum: {attending} of 4, with {quorum} needed\n"
    + "    Majority: {ayes} of {base}, with {majority} needed\n"
  if attending < quorum { return (figures, "NOT DECIDED, as there was no quorum") }
  (figures, if ayes >= majority { "CARRIED" } else { "LOST" })
}

// ## The minutes

// Returns the deciding votes, in the order that they closed.
fn deciders(polls: [Poll]) -> List<Poll> {
  var decided = List<Poll>()
  for at, poll in polls {
    own = polls.filter(other => other.question == poll.question)
    if decider(own) == polls[..at].count(other => other.question == poll.question) {
      decided.push(poll)
    }
  }

  decided
}

pub fn Model.minutes(self) -> Text {
  marks: List<Text> = @people.map(person => if person.has_sat { "came" } else { "didn't" })
  var text = "Four, meeting of 2027-01-05\n\n"
    + group("Attended", marks, "came")
    + group("Did not attend", marks, "didn't")
  if not @unapplied.is_empty() { text.add("\n{@unapplied}") }

  decided = deciders(@polls)
  for at, poll in decided {
    own = @polls.filter(other => other.question == poll.question)
    place = own.find(poll) else panic("it was held")
    if at > 0 { text.add(poll.changes_since(decided[at - 1])) }
    text.add(@heading(poll.question) + @amendments(poll.question))
    text.add("  Result: {@outcome(poll.question, poll.stances)} ")
    text.add("(vote {place + 1} of {own.size}, {poll.ending})\n")
    lines = @grouped(poll.question, poll.stances) + @late_conflicts(poll) + poll.leavers()
    text.add(lines.replace("    ", "  ") + poll.not_counted() + @corrections_to(poll))
    text.add(@corrected_amendments(poll.question))
  }

  for question in 0..4 {
    if decided.any(poll => poll.question == question) { continue }
    text.add(@heading(question) + @amendments(question))
    text.add("  Result: NOT DECIDED, as no vote was completed\n" + @corrected_amendments(question))
  }

  text
}

// Cuts one question's block out of the minutes, as the clerk would by hand.
pub fn Model.minute(self, question: Index) -> Text {
  minutes = @minutes()
  block = minutes.split_text("\n\n")
      .first_where(paragraph => paragraph.starts_with("Question {numbers[question]}: "))
    else panic("every question has a block")
  "{block.trim_end()}\n"
}

fn Poll.not_counted(self) -> Text {
  var text = ""
  for seat in 0..=5 {
    if @lost_presses.has(Slot(seat)) {
      text.add("  Not counted: a press from seat {seat}, with no identified member\n")
    }
  }

  text
}

fn Poll.changes_since(self, previous: Poll) -> Text {
  var lines = List<(Int, Bool, Text)>()
  for member, person in @people {
    is_seated = person.seat is not none
    if is_seated == (previous.people[member].seat is not none) { continue }

    (last, verb) = if is_seated { (person.joined, "joined") } else { (person.left, "left") }
    stamp = last else panic("some record made the difference")
    lines.push((stamp.record_number, is_seated, "{initials[member]} {verb} at {stamp.clock}\n"))
  }

  if lines.is_empty() { "" } else { "\n" + lines.sorted().map(line => line.2).join("") }
}

fn Model.corrections_to(self, poll: Poll) -> Text {
  var text = ""
  for at, request in @granted {
    if request.question == poll.question { text.add(@correction(at)) }
  }

  if text.is_empty() { return "" }

  stances = @corrected(poll.question, @granted) else panic("it was granted")
  outcome = @outcome(poll.question, stances)
  word = if outcome == @outcome(poll.question, poll.stances) { "the same" } else { "DIFFERENT" }
  text
    + "  As corrected, the result would be {word}: {outcome}\n"
    + @grouped(poll.question, stances)
}

// Goes by what each amendment's own block says of its corrections.
fn Model.corrected_amendments(self, question: Index) -> Text {
  var text = ""
  for poll in deciders(@polls) {
    if @setup.parent(poll.question) != question { continue }
    if @corrections_to(poll).cut_text("would be DIFFERENT: ").1 is some(rest) {
      text.add("  As corrected, the result of amendment {numbers[poll.question]} ")
      text.add("would be DIFFERENT: {rest.lines()[0]}\n")
    }
  }

  text
}

fn Model.outcome(self, question: Index, stances: [Text]) -> Text {
  @setup.count(stances, @setup.items[question]).1
}

// Returns the votes that would be the deciding ones if the meeting had ended just before this
// question was decided.
fn Model.standing_at(self, question: Index) -> List<Poll> {
  decided = deciders(@polls)
  own = decided.first_where(poll => poll.question == question) else return decided
  deciders(@polls[..@polls.find(own) else panic("it was held")])
}

// Returns the deciding votes of the amendments that a question is "Amended by".
fn Model.amended_by(self, question: Index) -> List<Poll> {
  carried = @standing_at(question)
    .filter(poll => @outcome(poll.question, poll.stances) == "CARRIED")
    .map(poll => poll.question)
  deciders(@polls)
    .filter(poll => @setup.parent(poll.question) == question and carried.has(poll.question))
}

fn Model.amendments(self, question: Index) -> Text {
  var text = ""
  for poll in @amended_by(question) {
    number = numbers[poll.question]
    text.add("  Amended by question {number}: Title {poll.question}\n")
    for inner in @amended_by(poll.question) {
      text.add("    Question {number} was itself amended by question {numbers[inner.question]}\n")
    }

    if not @standing_at(question).has(poll) {
      outcome = @outcome(poll.question, poll.stances)
      text.add("    Question {number} was taken again later: {outcome}\n")
    }
  }

  text
}

// Returns a roll call's groups, and its Quorum and Majority lines.
fn Model.grouped(self, question: Index, stances: [Text]) -> Text {
  (figures, _) = @setup.count(stances, @setup.items[question])
  group("    For", stances, "yes")
    + group("    Against", stances, "no")
    + group("    Abstained", stances, "abstain")
    + group("    Not voting", stances, "not voting")
    + group("    Recused", stances, "recused")
    + group("    Recused and absent", stances, "recused and absent")
    + group("    Absent", stances, "absent")
    + figures.lines()[1..].join("\n")
    + "\n"
}

// Lists the members who have the wanted mark.
fn group(label: Str, marks: [Text], wanted: Str) -> Text {
  var names = List<Text>()
  for member, name in initials {
    if marks[member] == wanted { names.push(name) }
  }

  if names.is_empty() { "" } else { "{label} ({names.size}): {names.join("; ")}\n" }
}
