// The words that the report and the minutes have in common, so that they never differ.
import printf
import time
import ./console { Damage, Question }
import ./corrections { Entry }
import ./meeting { Meeting, Note }
import ./rules { MemberIndex, Rules }
import ./tally { Outcome, Position, Tally }

pub fn clock_time(moment: Moment) -> Text {
  clock = time.time_of_day(moment)
  "{clock.hour.zero_pad(2)}:{clock.minute.zero_pad(2)}:{clock.second.zero_pad(2)}"
}

// ## The meeting

pub fn heading(held: Meeting, council: Rules) -> Text {
  began = held.began else return "{council.council}\n"
  "{council.council}, meeting of {time.date(began)}\n"
}

pub fn damage_warning(damage: Damage) -> Text {
  "\nINCOMPLETE: this report stops at {damage}.\n"
    + "Later business is missing, and any vote below may have been taken again.\n"
}

pub fn note_line(note: Note, council: Rules, indent: Str) -> Text {
  words = note.remark.words(council.members)
  "{indent}{clock_time(note.time)}  {words} (record {note.record_number})\n"
}

// ## A question

pub fn question_heading(question: Question, council: Rules) -> Text {
  majority = council.majority_for(question)
  form = if question.amends is some(amended) { "Amendment to question {amended}" } else { "Motion" }
  var text = "\nQuestion {question.number}: {printf.replace_control_chars(question.title)}\n"
  text.add("  {form} ({printf.replace_control_chars(question.kind)}), ")
  text.add("needing {majority.needs} of the {majority.of.words}\n")
  text
}

pub table outcome_words(outcome: Outcome) -> Str {
  :carried   => "CARRIED"
  :lost      => "LOST"
  :no_quorum => "NOT DECIDED, as there was no quorum"
}

pub const no_vote_completed = "NOT DECIDED, as no vote was completed"

pub fn verdict_of(roll_call: [Position], question: Question, council: Rules) -> Str {
  outcome_words(tally.for_question(roll_call, question, council).outcome)
}

pub fn quorum_and_majority(counted: Tally, indent: Str) -> Text {
  (quorum, majority) = (counted.quorum, counted.majority)
  "{indent}Quorum: {quorum.reached} of {quorum.of}, with {quorum.needed} needed\n"
    + "{indent}Majority: {majority.reached} of {majority.of}, with {majority.needed} needed\n"
}

pub fn late_conflicts(
  roll_call: [Position],
  recused: Set<MemberIndex>,
  council: Rules,
  indent: Str,
) -> Text {
  var text = ""
  for member, position in roll_call {
    if position.is_recused or not recused.has(member) { continue }
    name = council.members[member].name
    text.add("{indent}{name} declared a conflict only after this vote closed\n")
  }

  text
}

pub fn departures(departed: [MemberIndex], council: Rules, indent: Str) -> Text {
  var text = ""
  for member in departed {
    name = council.members[member].name
    text.add("{indent}{name} is counted, but was in no seat when this vote closed\n")
  }

  text
}

// ## Corrections

pub const no_corrections_file = "\nNo file of corrections was given.\n"

pub fn correction_lines(number: Int, entry: Entry, council: Rules) -> Text {
  correction = entry.correction
  when = "{time.date(correction.recorded_at)} at {clock_time(correction.recorded_at)} UTC"
  "  Correction {number}, by {correction.clerk} on {when}\n"
    + "    Question {correction.question}: {council.members[entry.member].name}, "
    + "from \"{entry.was.words}\" to \"{correction.position.words}\"\n"
    + "    Reason: {correction.reason}\n"
}
