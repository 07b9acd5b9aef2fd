// Writes out a meeting's votes as they go into the minutes.
import printf
import ./amendments { Amendments }
import ./attendance { Movement }
import ./console { Damage, Question, QuestionNumber, Record, Seat }
import ./corrections { Register }
import ./meeting { Meeting }
import ./printing { emit }
import ./proceedings { Item }
import ./results
import ./rules { MemberIndex, Rules }
import ./tally { Outcome, Position }
import ./wording { clock_time }

type LinesByQuestion = Map<QuestionNumber, Text>

pub fn write<E>(
  records: [Record],
  held: Meeting,
  damage: Damage?,
  register: Register?,
  council: Rules,
  add: fn([u8]) fails E,
) {
  // Every question has one block, whose result is the one that the report gives.
  claim if succeeds { question_block.calls.size == held.agenda.questions.size }
  claim if succeeds {
    every question in held.agenda.questions {
      any emit(block, _) returned _ { gives_result(block, question, held, council) }
    }
  }

  // Those blocks are the ones that `excerpt` gives.
  claim if succeeds {
    every item in proceedings.items(held) {
      any emit(block, _) returned _ { block == block_for(item, held, register, council) }
    }
  }

  // Nothing from a damaged file but its heading is shown until the warning has been.
  claim before emit(text, _) {
    damage is none
      or text == wording.heading(held, council)
      or text.starts_with("\nINCOMPLETE")
      or any emit(warning, _) returned _ { warning.starts_with("\nINCOMPLETE") }
  }

  emit(wording.heading(held, council), add)
  if damage is some(found) { emit(wording.damage_warning(found), add) }

  movements = attendance.movements(records, council.members)
  emit(attendance_block(movements, council), add)
  emit(unapplied_conflicts(held, council), add)

  ordered = proceedings.items(held)
  amendments = Amendments(ordered)
  corrections = corrections_by_question(register, council)
  var previous_close: Size? = none
  for item in ordered {
    if replace(edit previous_close, item.decision?.at) is some(from)
        and item.decision is some(next) {
      emit(comings_and_goings(attendance.lasting(movements, from, next.at), council), add)
    }

    emit(question_block(item, amendments, corrections, held, register, council), add)
  }

  if register is none { emit(wording.no_corrections_file, add) }
}

// Returns one question's minute on its own, or none if the meeting has no such question.
pub fn excerpt(
  number: QuestionNumber,
  held: Meeting,
  damage: Damage?,
  register: Register?,
  council: Rules,
) -> Text? {
  claim (result is not none) == held.agenda.has(number)

  // It's the block that the full minutes have, with only the warning before it and one line after.
  claim if result is some(text) {
    any item in proceedings.items(held) {
      item.question.number == number
        and "\n" + text
          == (if damage is some(found) { wording.damage_warning(found) } else { "" })
            + block_for(item, held, register, council)
            + (if register is none { wording.no_corrections_file } else { "" })
    }
  }

  // A damaged file is never passed off as whole. A whole one's minute begins with the question.
  claim if result is some(text) {
    text.starts_with(if damage is none { "Question {number}: " } else { "INCOMPLETE" })
  }

  ordered = proceedings.items(held)
  item = try ordered.first_where(each => each.question.number == number)
  amendments = Amendments(ordered)
  corrections = corrections_by_question(register, council)

  // The warning stays, or a letter could give as final a vote that was taken again.
  var text = if damage is some(found) { wording.damage_warning(found) } else { "" }
  text.add(question_block(item, amendments, corrections, held, register, council))
  if register is none { text.add(wording.no_corrections_file) }
  text.trim_prefix("\n")
}

spec fn block_for(item: Item, held: Meeting, register: Register?, council: Rules) -> Text {
  require item.is_faithful(held.votes)

  amendments = Amendments(proceedings.items(held))
  corrections = corrections_by_question(register, council)
  question_block(item, amendments, corrections, held, register, council)
}

// Says that a block is headed by a question's number, and has that question's result.
spec fn gives_result(block: Str, question: Question, held: Meeting, council: Rules) -> Bool {
  block.starts_with("\nQuestion {question.number}: ")
    and block.contains("  Result: " + results.result_of(question, held, council))
}

spec fn shows_presses(block: Str, seats: [Seat]) -> Bool {
  every seat in seats {
    block.contains("  Not counted: a press from seat {seat}, with no identified member\n")
  }
}

fn unapplied_conflicts(held: Meeting, council: Rules) -> Text {
  notes = held.notes.filter(note => note.remark.is_unapplied_conflict())
  if notes.is_empty() { return "" }

  var text = "\n"
  for note in notes { text.add(wording.note_line(note, council, "")) }
  text
}

fn comings_and_goings(movements: [Movement], council: Rules) -> Text {
  if movements.is_empty() { return "" }

  var text = "\n"
  for movement in movements {
    name = council.members[movement.member].name
    text.add("{name} {movement.direction.name} at {clock_time(movement.time)}\n")
  }

  text
}

// Returns all that the minutes say of one question, after a blank line.
fn question_block(
  item: Item,
  amendments: Amendments,
  corrections: LinesByQuestion,
  held: Meeting,
  register: Register?,
  council: Rules,
) -> Text {
  proved require item.is_faithful(held.votes)
  claim gives_result(result, item.question, held, council)
  claim if item.decision is some(decision) { shows_presses(result, decision.unidentified) }

  question = item.question
  var text = as_recorded(item, amendment_lines(item, amendments, council), held, council)
  kept = register else return text

  if corrections.get(question.number) is some(lines) { text.add(lines) }
  text.add(as_corrected(item, kept, council))
  text + corrected_amendments(amendments.to(question.number), kept, council)
}

fn as_recorded(item: Item, amendments: Str, held: Meeting, council: Rules) -> Text {
  proved require item.is_faithful(held.votes)
  claim gives_result(result, item.question, held, council)
  claim if item.decision is some(decision) { shows_presses(result, decision.unidentified) }

  question = item.question
  heading = wording.question_heading(question, council) + amendments
  decision = item.decision else return heading + "  Result: {wording.no_vote_completed}\n"

  counted = tally.for_question(decision.roll_call, question, council)
  recused = held.agenda.recused_from(question.number)
  vote_number = item.votes.count(vote => vote.at() <= decision.at)
  result_words = "  Result: " + wording.outcome_words(counted.outcome)
  prove result_words == "  Result: " + results.result_of(question, held, council)
  heading
    + result_words
    + " (vote {vote_number} of {item.votes.size}, closed at {clock_time(decision.time)})\n"
    + groups(decision.roll_call, council, "  ")
    + wording.quorum_and_majority(counted, "  ")
    + wording.late_conflicts(decision.roll_call, recused, council, "  ")
    + wording.departures(decision.departed, council, "  ")
    + lost_presses(decision.unidentified)
}

fn lost_presses(seats: [Seat]) -> Text {
  claim shows_presses(result, seats)

  var text = ""
  for seat in seats {
    text.add("  Not counted: a press from seat {seat}, with no identified member\n")
  }

  text
}

fn amendment_lines(item: Item, amendments: Amendments, council: Rules) -> Text {
  var text = ""
  for amendment in amendments.that_stood(item, council) {
    number = amendment.question.number
    title = printf.replace_control_chars(amendment.question.title)
    text.add("  Amended by question {number}: {title}\n")
    for inner in amendments.that_stood(amendment, council) {
      text.add("    Question {number} was itself amended by question {inner.question.number}\n")
    }

    if item.decision is some(own) and amendment.decision is some(last) and last.at > own.at {
      verdict = wording.verdict_of(last.roll_call, amendment.question, council)
      text.add("    Question {number} was taken again later: {verdict}\n")
    }
  }

  text
}

fn corrections_by_question(register: Register?, council: Rules) -> LinesByQuestion {
  var lines = LinesByQuestion()
  kept = register else return lines
  for at, entry in kept.entries {
    edit own = lines.get_or_insert(entry.correction.question, "")
    own.add(wording.correction_lines(at + 1, entry, council))
  }

  lines
}

fn as_corrected(item: Item, kept: Register, council: Rules) -> Text {
  roll_call = kept.corrected.get(item.question.number) else return ""
  counted = tally.for_question(roll_call, item.question, council)
  comparison = if changed_outcome(item, kept, council) is none { "the same" } else { "DIFFERENT" }
  "  As corrected, the result would be {comparison}: {wording.outcome_words(counted.outcome)}\n"
    + groups(roll_call, council, "    ")
    + wording.quorum_and_majority(counted, "    ")
}

fn corrected_amendments(direct: [Item], kept: Register, council: Rules) -> Text {
  var text = ""
  for amendment in direct {
    outcome = changed_outcome(amendment, kept, council) else continue
    text.add("  As corrected, the result of amendment {amendment.question.number} ")
    text.add("would be DIFFERENT: {wording.outcome_words(outcome)}\n")
  }

  text
}

// Returns the outcome as corrected, if it isn't the one that was recorded.
fn changed_outcome(item: Item, kept: Register, council: Rules) -> Outcome? {
  corrected =
    tally.for_question(try kept.corrected.get(item.question.number), item.question, council).outcome
  recorded = tally.for_question((try item.decision).roll_call, item.question, council).outcome
  if corrected == recorded { none } else { corrected }
}

fn groups(roll_call: [Position], council: Rules, indent: Str) -> Text {
  var text = ""
  for position in Position.all {
    text.add(group(indent + label_of(position), members_at(position, roll_call), council))
  }

  text
}

fn members_at(position: Position, roll_call: [Position]) -> List<MemberIndex> {
  claim every member, own in roll_call {
    result.count(listed => listed == member) == if own == position { 1 } else { 0 }
  }

  var members = List<MemberIndex>()
  for member, own in roll_call {
    invariant every listed in members { listed < member }

    if own == position { members.push(member) }
  }

  members
}

table label_of(position: Position) -> Str {
  :yes            => "For"
  :no             => "Against"
  :abstain        => "Abstained"
  :not_voting     => "Not voting"
  :recused        => "Recused"
  :recused_absent => "Recused and absent"
  :absent         => "Absent"
}

fn attendance_block(movements: [Movement], council: Rules) -> Text {
  attended = Set.of(movements.map(movement => movement.member))
  everyone = List.filled_by(council.members.size, member => MemberIndex(member))
  "\n"
    + group("Attended", everyone.filter(member => attended.has(member)), council)
    + group("Did not attend", everyone.filter(member => not attended.has(member)), council)
}

fn group(label: Str, members: [MemberIndex], council: Rules) -> Text {
  if members.is_empty() { return "" }

  names = members.map(member => council.members[member].name)
  "{label} ({members.size}): {names.join("; ")}\n"
}
