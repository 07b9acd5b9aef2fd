// Writes out a meeting's roll calls, and the notes and corrections that follow them. The lines that
// the minutes repeat are public, so that both have the same words.
import printf
import time
import unicode
import ./console { Damage, Question }
import ./corrections { Entry, Register }
import ./listing { clock_time }
import ./meeting { Meeting, Note, Vote }
import ./rules { Majority, MemberIndex, Rules }
import ./tally { Outcome, Position, Tally }

pub fn write<E>(
  held: Meeting,
  damage: Damage?,
  register: Register?,
  council: Rules,
  add: fn([u8]) fails E,
) {
  // Every question has one section, whose result is that of the vote that decides it.
  claim if succeeds { question_section.calls.size == held.agenda.questions.size }
  claim if succeeds {
    every question in held.agenda.questions {
      any emit(section, _) returned _ { gives_result(section, question, held, council) }
    }
  }

  // No question of a damaged file is shown until the warning has been.
  claim before question_section(_, _, _, _) {
    damage is none or any emit(warning, _) returned _ { warning.starts_with("\nINCOMPLETE") }
  }

  emit(heading(held, council), add)
  if damage is some(found) { emit(damage_warning(found), add) }

  votes_by_question = held.votes.group_by(vote => vote.question())
  for question in held.agenda.questions {
    votes = votes_by_question.get(question.number) else []
    emit(question_section(question, votes, held, council), add)
    if register is some(kept) and kept.corrected.has(question.number) { emit(see_corrections, add) }
  }

  emit(notes_section(held, council), add)
  emit(corrections_section(register, held, council), add)
}

// A claim can't name a callback's calls, so the output goes through this.
pub fn emit<E>(text: Str, add: fn([u8]) fails E) { add(text) }

pub fn heading(held: Meeting, council: Rules) -> Text {
  began = held.began else return "{council.council}\n"
  "{council.council}, meeting of {time.date(began)}\n"
}

pub fn damage_warning(damage: Damage) -> Text {
  "\nINCOMPLETE: this report stops at {damage}.\n"
    + "Later business is missing, and any vote below may have been taken again.\n"
}

// Says that a section is headed by a question's number, and ends with that question's result.
spec fn gives_result(section: Str, question: Question, held: Meeting, council: Rules) -> Bool {
  section.starts_with("\nQuestion {question.number}: ")
    and section.ends_with("\n  Result: " + result_of(question, held, council) + "\n")
}

// The result comes from all of the meeting's votes, and the majority for the question's own kind.
pub spec fn result_of(question: Question, held: Meeting, council: Rules) -> Str {
  deciding = meeting.deciding_vote(held.votes, question.number)
    else return "NOT DECIDED, as no vote was completed"
  majority = council.majorities.get(question.kind) else return ""  // Such a meeting is refused.
  match tally.decide(deciding.roll_call, council.quorum, majority).outcome {
    :carried => "CARRIED"
    :lost => "LOST"
    :no_quorum => "NOT DECIDED, as there was no quorum"
  }
}

// Shows every vote on a question, and then the result that stands.
fn question_section(question: Question, votes: [Vote], held: Meeting, council: Rules) -> Text {
  proved require votes == held.votes.filter(vote => vote.question() == question.number)
  claim gives_result(result, question, held, council)

  var text = question_heading(question, council)
  deciding = meeting.deciding_vote(votes, question.number)
  prove deciding == meeting.deciding_vote(held.votes, question.number)
  for index, each in votes {
    invariant text.starts_with("\nQuestion {question.number}: ")

    text.add("\n  Vote {index + 1}, ")
    match each {
      :abandoned(vote) => text.add("abandoned at {clock_time(vote.time)}\n")
      :left_open(vote) => text.add("still open when the records end at {clock_time(vote.time)}\n")
      :closed(vote) => {
        deciding_at = deciding?.at else panic("a question with a closed vote is decided by one")
        text.add("closed at {clock_time(vote.time)}")
        if vote.at < deciding_at { text.add(", REPLACED by a later vote") }
        if vote.at > deciding_at { text.add(", DISREGARDED, as no button was pressed") }
        text.add("\n")
        text.add(names(vote.roll_call, council) + counts(vote.roll_call, question, council))
        if vote.at == deciding_at {
          recused = held.agenda.recused_from(question.number)
          text.add(late_conflicts(vote.roll_call, recused, council, "    "))
          text.add(departures(vote.departed, council, "    "))
        }
      }
    }
  }

  verdict: Str = if deciding is some(vote) {
    verdict_of(vote.roll_call, question, council)
  } else {
    no_vote_completed
  }

  text + "\n  Result: {verdict}\n"
}

pub const no_vote_completed = "NOT DECIDED, as no vote was completed"

pub fn question_heading(question: Question, council: Rules) -> Text {
  majority = majority_for(question, council)
  form = if question.amends is some(amended) { "Amendment to question {amended}" } else { "Motion" }
  var text = "\nQuestion {question.number}: {printf.replace_control_chars(question.title)}\n"
  text.add("  {form} ({printf.replace_control_chars(question.kind)}), ")
  text.add("needing {majority.needs} of the {majority.of.words}\n")
  text
}

fn notes_section(held: Meeting, council: Rules) -> Text {
  if held.notes.is_empty() { return "" }

  var text = "\nNotes\n"
  for note in held.notes { text.add(note_line(note, council, "  ")) }
  text
}

pub fn note_line(note: Note, council: Rules, indent: Str) -> Text {
  words = note.remark.words(council.members)
  "{indent}{clock_time(note.time)}  {words} (record {note.record_number})\n"
}

const see_corrections = "  A clerk has corrected this roll call. See the corrections below.\n"
pub const no_corrections_file = "\nNo file of corrections was given.\n"

fn corrections_section(register: Register?, held: Meeting, council: Rules) -> Text {
  kept = register else return no_corrections_file
  if kept.entries.is_empty() { return "\nThere are no corrections.\n" }

  var text = "\nCorrections\n"
  for at, entry in kept.entries { text.add("\n" + correction_lines(at + 1, entry, council)) }
  for number, roll_call in kept.corrected {
    question = held.agenda.question(number) else panic("a question that was voted on was moved")
    text.add("\n  Question {number}, as corrected\n{counts(roll_call, question, council)}")
    text.add("    The result would be: {verdict_of(roll_call, question, council)}\n")
  }

  text
}

pub fn correction_lines(number: Int, entry: Entry, council: Rules) -> Text {
  correction = entry.correction
  when = "{time.date(correction.recorded_at)} at {clock_time(correction.recorded_at)} UTC"
  "  Correction {number}, by {correction.clerk} on {when}\n"
    + "    Question {correction.question}: {council.members[entry.member].name}, "
    + "from \"{entry.was.words}\" to \"{correction.position.words}\"\n"
    + "    Reason: {correction.reason}\n"
}

pub fn late_conflicts(
  roll_call: [Position],
  recused: Set<MemberIndex>,
  council: Rules,
  indent: Str,
) -> Text {
  var text = ""
  for member, position in roll_call {
    if position.is_recused or not recused.has(member) { continue }
    name = council.members[member].name
    text.add("{indent}{name} declared a conflict only after this vote closed\n")
  }

  text
}

pub fn departures(departed: [MemberIndex], council: Rules, indent: Str) -> Text {
  var text = ""
  for member in departed {
    name = council.members[member].name
    text.add("{indent}{name} is counted, but was in no seat when this vote closed\n")
  }

  text
}

fn majority_for(question: Question, council: Rules) -> Majority {
  council.majorities.get(question.kind) else panic("a meeting only has the kinds in its rules")
}

fn names(roll_call: [Position], council: Rules) -> Text {
  var rows = List<List<Text>>()
  for member, position in roll_call {
    rows.push(["    {council.members[member].name}", position.words])
  }

  unicode.format_table(rows, [])
}

fn counts(roll_call: [Position], question: Question, council: Rules) -> Text {
  totals = Position.all.filter_map(position => {
    count = roll_call.count(each => each == position)
    if count > 0 or position.button is not none { "{count} {position.words}" } else { none }
  })

  "    Count: {totals.join(", ")}\n"
    + quorum_and_majority(tally_of(roll_call, question, council), "    ")
}

pub fn quorum_and_majority(counted: Tally, indent: Str) -> Text {
  (quorum, majority) = (counted.quorum, counted.majority)
  "{indent}Quorum: {quorum.reached} of {quorum.of}, with {quorum.needed} needed\n"
    + "{indent}Majority: {majority.reached} of {majority.of}, with {majority.needed} needed\n"
}

pub fn tally_of(roll_call: [Position], question: Question, council: Rules) -> Tally {
  tally.decide(roll_call, council.quorum, majority_for(question, council))
}

pub fn verdict_of(roll_call: [Position], question: Question, council: Rules) -> Str {
  outcome_words(tally_of(roll_call, question, council).outcome)
}

pub table outcome_words(outcome: Outcome) -> Str {
  :carried   => "CARRIED"
  :lost      => "LOST"
  :no_quorum => "NOT DECIDED, as there was no quorum"
}
