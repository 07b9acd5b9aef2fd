// Writes out a meeting's votes as they go into the minutes.
import printf
import ./attendance { Movement }
import ./console { Damage, Question, QuestionNumber, Record, Seat }
import ./corrections { Register }
import ./meeting { ClosedVote, Meeting, Vote }
import ./printing { emit }
import ./results
import ./rules { MemberIndex, Rules }
import ./tally { Outcome, Position }
import ./wording { clock_time }

// `votes` are all those on this question, and `decision` is the one that decides it.
data Item { question: Question, votes: List<Vote>, decision: ClosedVote? }

type LinesByQuestion = Map<QuestionNumber, Text>
type ItemsByQuestion = Map<QuestionNumber?, List<Item>>

// Says that an item has its question's votes, and the one that decides it, if any does.
spec fn Item.is_faithful(self, votes: [Vote]) -> Bool {
  @votes == votes.filter(vote => vote.question() == @question.number)
    and @decision == meeting.deciding_vote(votes, @question.number)
}

pub fn write<E>(
  records: [Record],
  held: Meeting,
  damage: Damage?,
  register: Register?,
  council: Rules,
  add: fn([u8]) fails E,
) {
  // Every question has one block, whose result is the one that the report gives.
  claim if succeeds { question_block.calls.size == held.agenda.questions.size }
  claim if succeeds {
    every question in held.agenda.questions {
      any emit(block, _) returned _ { gives_result(block, question, held, council) }
    }
  }

  // Those blocks are the ones that `excerpt` gives.
  claim if succeeds {
    every item in items(held) {
      any emit(block, _) returned _ { block == block_for(item, held, register, council) }
    }
  }

  // Nothing from a damaged file but its heading is shown until the warning has been.
  claim before emit(text, _) {
    damage is none
      or text == wording.heading(held, council)
      or text.starts_with("\nINCOMPLETE")
      or any emit(warning, _) returned _ { warning.starts_with("\nINCOMPLETE") }
  }

  emit(wording.heading(held, council), add)
  if damage is some(found) { emit(wording.damage_warning(found), add) }

  movements = attendance.movements(records, council.members)
  emit(attendance_block(movements, council), add)
  emit(unapplied_conflicts(held, council), add)

  ordered = items(held)
  amendments = amendments_by_question(ordered)
  corrections = corrections_by_question(register, council)
  var previous_close: Size? = none
  for item in ordered {
    if replace(edit previous_close, item.decision?.at) is some(from)
        and item.decision is some(next) {
      emit(comings_and_goings(attendance.lasting(movements, from, next.at), council), add)
    }

    emit(question_block(item, amendments, corrections, held, register, council), add)
  }

  if register is none { emit(wording.no_corrections_file, add) }
}

// Returns one question's minute on its own, or none if the meeting has no such question.
pub fn excerpt(
  number: QuestionNumber,
  held: Meeting,
  damage: Damage?,
  register: Register?,
  council: Rules,
) -> Text? {
  claim (result is not none) == held.agenda.has(number)

  // It's the block that the full minutes have, with only the warning before it and one line after.
  claim if result is some(text) {
    any item in items(held) {
      item.question.number == number
        and "\n" + text
          == (if damage is some(found) { wording.damage_warning(found) } else { "" })
            + block_for(item, held, register, council)
            + (if register is none { wording.no_corrections_file } else { "" })
    }
  }

  // A damaged file is never passed off as whole. A whole one's minute begins with the question.
  claim if result is some(text) {
    text.starts_with(if damage is none { "Question {number}: " } else { "INCOMPLETE" })
  }

  ordered = items(held)
  item = try ordered.first_where(each => each.question.number == number)
  amendments = amendments_by_question(ordered)
  corrections = corrections_by_question(register, council)

  // The warning stays, or a letter could give as final a vote that was taken again.
  var text = if damage is some(found) { wording.damage_warning(found) } else { "" }
  text.add(question_block(item, amendments, corrections, held, register, council))
  if register is none { text.add(wording.no_corrections_file) }
  text.trim_prefix("\n")
}

spec fn block_for(item: Item, held: Meeting, register: Register?, council: Rules) -> Text {
  require item.is_faithful(held.votes)

  amendments = amendments_by_question(items(held))
  corrections = corrections_by_question(register, council)
  question_block(item, amendments, corrections, held, register, council)
}

// Says that a block is headed by a question's number, and has that question's result.
spec fn gives_result(block: Str, question: Question, held: Meeting, council: Rules) -> Bool {
  block.starts_with("\nQuestion {question.number}: ")
    and block.contains("  Result: " + results.result_of(question, held, council))
}

spec fn shows_presses(block: Str, seats: [Seat]) -> Bool {
  every seat in seats {
    block.contains("  Not counted: a press from seat {seat}, with no identified member\n")
  }
}

// Returns the questions in the order in which their deciding votes closed. The sort is stable, so
// those with no such vote end the list in the order that they were moved.
fn items(held: Meeting) -> List<Item> {
  claim is_permutation(result.map(item => item.question), held.agenda.questions)
  claim every item in result { item.is_faithful(held.votes) }
  claim every later, item in result {
    if item.decision is some(decision) {
      every earlier in result[..later] {
        earlier.decision is some(first) and first.at <= decision.at
      }
    }
  }

  votes_by_question = held.votes.group_by(vote => vote.question())
  var found = held.agenda.questions.map(
    question => item_for(question, votes_by_question.get(question.number) else [])
  )

  found.sort_by(item => (item.decision is none, item.decision?.at else 0))
  found
}

fn item_for(question: Question, votes: [Vote]) -> Item {
  claim result.question == question
  claim every all: List<Vote> {
    if votes == all.filter(vote => vote.question() == question.number) { result.is_faithful(all) }
  } by {
    prove if votes == all.filter(vote => vote.question() == question.number) {
      meeting.deciding_vote(votes, question.number) == meeting.deciding_vote(all, question.number)
    }
  }

  Item { question, votes, decision: meeting.deciding_vote(votes, question.number) }
}

fn unapplied_conflicts(held: Meeting, council: Rules) -> Text {
  notes = held.notes.filter(note => note.remark.is_unapplied_conflict())
  if notes.is_empty() { return "" }

  var text = "\n"
  for note in notes { text.add(wording.note_line(note, council, "")) }
  text
}

fn comings_and_goings(movements: [Movement], council: Rules) -> Text {
  if movements.is_empty() { return "" }

  var text = "\n"
  for movement in movements {
    name = council.members[movement.member].name
    text.add("{name} {movement.direction.name} at {clock_time(movement.time)}\n")
  }

  text
}

// Returns all that the minutes say of one question, after a blank line.
fn question_block(
  item: Item,
  amendments: ItemsByQuestion,
  corrections: LinesByQuestion,
  held: Meeting,
  register: Register?,
  council: Rules,
) -> Text {
  proved require item.is_faithful(held.votes)
  claim gives_result(result, item.question, held, council)
  claim if item.decision is some(decision) { shows_presses(result, decision.unidentified) }

  question = item.question
  var text = as_recorded(item, amendment_lines(item, amendments, council), held, council)
  kept = register else return text

  if corrections.get(question.number) is some(lines) { text.add(lines) }
  text.add(as_corrected(item, kept, council))
  text + corrected_amendments(amendments.get(question.number) else [], kept, council)
}

fn as_recorded(item: Item, amendments: Str, held: Meeting, council: Rules) -> Text {
  proved require item.is_faithful(held.votes)
  claim gives_result(result, item.question, held, council)
  claim if item.decision is some(decision) { shows_presses(result, decision.unidentified) }

  question = item.question
  heading = wording.question_heading(question, council) + amendments
  decision = item.decision else return heading + "  Result: {wording.no_vote_completed}\n"

  counted = tally.for_question(decision.roll_call, question, council)
  recused = held.agenda.recused_from(question.number)
  vote_number = item.votes.count(vote => vote.at() <= decision.at)
  result_words = "  Result: " + wording.outcome_words(counted.outcome)
  prove result_words == "  Result: " + results.result_of(question, held, council)
  heading
    + result_words
    + " (vote {vote_number} of {item.votes.size}, closed at {clock_time(decision.time)})\n"
    + groups(decision.roll_call, council, "  ")
    + wording.quorum_and_majority(counted, "  ")
    + wording.late_conflicts(decision.roll_call, recused, council, "  ")
    + wording.departures(decision.departed, council, "  ")
    + lost_presses(decision.unidentified)
}

fn lost_presses(seats: [Seat]) -> Text {
  claim shows_presses(result, seats)

  var text = ""
  for seat in seats {
    text.add("  Not counted: a press from seat {seat}, with no identified member\n")
  }

  text
}

// Returns each question's direct amendments, in the order of their blocks.
fn amendments_by_question(ordered: [Item]) -> ItemsByQuestion {
  ordered.filter(item => item.question.amends is not none).group_by(item => item.question.amends)
}

// A question is "Amended by" those that stood as carried when it was decided. If it never was, it's
// those that did at the end.
fn amended_by(item: Item, amendments: ItemsByQuestion, council: Rules) -> List<Item> {
  direct = amendments.get(item.question.number) else return []
  direct.filter(amendment => amendment.stood_as_carried(item.decision?.at, council))
}

// Judges only by the votes that ended before the record at `close`, or by all if there's none.
fn Item.stood_as_carried(self, close: Size?, council: Rules) -> Bool {
  earlier = @votes.filter(vote => if close is some(at) { vote.at() < at } else { true })
  deciding = meeting.deciding_vote(earlier, @question.number) else return false
  tally.for_question(deciding.roll_call, @question, council).outcome is :carried
}

fn amendment_lines(item: Item, amendments: ItemsByQuestion, council: Rules) -> Text {
  var text = ""
  for amendment in amended_by(item, amendments, council) {
    number = amendment.question.number
    title = printf.replace_control_chars(amendment.question.title)
    text.add("  Amended by question {number}: {title}\n")
    for inner in amended_by(amendment, amendments, council) {
      text.add("    Question {number} was itself amended by question {inner.question.number}\n")
    }

    if item.decision is some(own) and amendment.decision is some(last) and last.at > own.at {
      verdict = wording.verdict_of(last.roll_call, amendment.question, council)
      text.add("    Question {number} was taken again later: {verdict}\n")
    }
  }

  text
}

fn corrections_by_question(register: Register?, council: Rules) -> LinesByQuestion {
  var lines = LinesByQuestion()
  kept = register else return lines
  for at, entry in kept.entries {
    edit own = lines.get_or_insert(entry.correction.question, "")
    own.add(wording.correction_lines(at + 1, entry, council))
  }

  lines
}

fn as_corrected(item: Item, kept: Register, council: Rules) -> Text {
  roll_call = kept.corrected.get(item.question.number) else return ""
  counted = tally.for_question(roll_call, item.question, council)
  comparison = if item.changed_outcome(kept, council) is none { "the same" } else { "DIFFERENT" }
  "  As corrected, the result would be {comparison}: {wording.outcome_words(counted.outcome)}\n"
    + groups(roll_call, council, "    ")
    + wording.quorum_and_majority(counted, "    ")
}

fn corrected_amendments(direct: [Item], kept: Register, council: Rules) -> Text {
  var text = ""
  for amendment in direct {
    outcome = amendment.changed_outcome(kept, council) else continue
    text.add("  As corrected, the result of amendment {amendment.question.number} ")
    text.add("would be DIFFERENT: {wording.outcome_words(outcome)}\n")
  }

  text
}

// Returns the outcome as corrected, if it isn't the one that was recorded.
fn Item.changed_outcome(self, kept: Register, council: Rules) -> Outcome? {
  corrected =
    tally.for_question(try kept.corrected.get(@question.number), @question, council).outcome
  recorded = tally.for_question((try @decision).roll_call, @question, council).outcome
  if corrected == recorded { none } else { corrected }
}

fn groups(roll_call: [Position], council: Rules, indent: Str) -> Text {
  var text = ""
  for position in Position.all {
    text.add(group(indent + label_of(position), members_at(position, roll_call), council))
  }

  text
}

fn members_at(position: Position, roll_call: [Position]) -> List<MemberIndex> {
  claim every member, own in roll_call {
    result.count(listed => listed == member) == if own == position { 1 } else { 0 }
  }

  var members = List<MemberIndex>()
  for member, own in roll_call {
    invariant every listed in members { listed < member }

    if own == position { members.push(member) }
  }

  members
}

table label_of(position: Position) -> Str {
  :yes            => "For"
  :no             => "Against"
  :abstain        => "Abstained"
  :not_voting     => "Not voting"
  :recused        => "Recused"
  :recused_absent => "Recused and absent"
  :absent         => "Absent"
}

fn attendance_block(movements: [Movement], council: Rules) -> Text {
  attended = Set.of(movements.map(movement => movement.member))
  everyone = List.filled_by(council.members.size, member => MemberIndex(member))
  "\n"
    + group("Attended", everyone.filter(member => attended.has(member)), council)
    + group("Did not attend", everyone.filter(member => not attended.has(member)), council)
}

fn group(label: Str, members: [MemberIndex], council: Rules) -> Text {
  if members.is_empty() { return "" }

  names = members.map(member => council.members[member].name)
  "{label} ({members.size}): {names.join("; ")}\n"
}

// ## The proof of which amendments are listed

// Says that the report would give an amendment as CARRIED if it had only the votes before the one
// that decides `amended`, or all of them if none does.
spec fn had_carried(amendment: Question, amended: Question, held: Meeting, council: Rules) -> Bool {
  deciding = meeting.deciding_vote(held.votes, amended.number)
  votes = held.votes.filter(vote => if deciding is some(last) { vote.at() < last.at } else { true })
  results.result_of(amendment, Meeting { ..held, votes }, council) == "CARRIED"
}

// No amendment that stood as carried is left out, and no other is listed.
pub proof fn the_amendments_that_stood_are_listed(item: Item, held: Meeting, council: Rules) {
  require item.is_faithful(held.votes)

  claim if items(held) returns ordered
      and amendments_by_question(ordered) returns amendments
      and amended_by(item, amendments, council) returns listed {
    listed == ordered.filter(
      each => each.question.amends == item.question.number
        and had_carried(each.question, item.question, held, council)
    )
  }

  spec ordered = items(held)
  spec number = item.question.number
  grouped_by_what_they_amend(ordered, number)
  prove every each in ordered {
    each.stood_as_carried(item.decision?.at, council)
      == had_carried(each.question, item.question, held, council)
  } by {
    judged_by_earlier_votes(each, item, held, council)
  }

  filter_twice(
    ordered,
    each => each.question.amends == number,
    each => each.stood_as_carried(item.decision?.at, council),
  )
  filter_same(
    ordered,
    each => each.question.amends == number and each.stood_as_carried(item.decision?.at, council),
    each => each.question.amends == number
      and had_carried(each.question, item.question, held, council),
  )
}

proof fn grouped_by_what_they_amend(ordered: [Item], number: QuestionNumber) {
  claim identical(
    amendments_by_question(ordered).get(number) else [],
    ordered.filter(each => each.question.amends == number),
  )

  spec all = ordered.filter(item => item.question.amends is not none)
  filter_twice(
    ordered,
    each => each.question.amends is not none,
    each => each.question.amends == number,
  )
  filter_same(
    ordered,
    each => each.question.amends is not none and each.question.amends == number,
    each => each.question.amends == number,
  )
  prove identical(
    all.filter(each => each.question.amends == number),
    ordered.filter(each => each.question.amends == number),
  )
  prove identical(
    amendments_by_question(ordered).get(number) else [],
    all.filter(each => each.question.amends == number),
  )
}

proof fn judged_by_earlier_votes(amendment: Item, item: Item, held: Meeting, council: Rules) {
  require amendment.is_faithful(held.votes) and item.is_faithful(held.votes)

  claim amendment.stood_as_carried(item.decision?.at, council)
    == had_carried(amendment.question, item.question, held, council)

  spec number = amendment.question.number
  spec close = item.decision?.at
  spec all = held.votes.filter(vote => if close is some(at) { vote.at() < at } else { true })
  spec own = amendment.votes.filter(vote => if close is some(at) { vote.at() < at } else { true })
  filter_twice(
    held.votes,
    vote => vote.question() == number,
    vote => if close is some(at) { vote.at() < at } else { true },
  )
  filter_twice(
    held.votes,
    vote => if close is some(at) { vote.at() < at } else { true },
    vote => vote.question() == number,
  )
  prove own == all.filter(vote => vote.question() == number)
  prove meeting.deciding_vote(own, number) == meeting.deciding_vote(all, number)
}

proof fn filter_twice<T: Exact>(all: [T], first: fn(T) -> Bool, second: fn(T) -> Bool) {
  claim identical(
    all.filter(first).filter(second),
    all.filter(each => first(each) and second(each)),
  )

  if all.size > 0 { filter_twice(all[..all.size - 1], first, second) }
}
