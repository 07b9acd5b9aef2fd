// Writes out a meeting's roll calls, and the notes and corrections that follow them.
import unicode
import ./console { Damage, Question }
import ./corrections { Register }
import ./meeting { Meeting, Vote }
import ./printing { emit }
import ./results
import ./rules { Rules }
import ./tally { Position }
import ./wording { clock_time }

pub fn write<E>(
  held: Meeting,
  damage: Damage?,
  register: Register?,
  council: Rules,
  add: fn([u8]) fails E,
) {
  // Every question has one section, whose result is that of the vote that decides it.
  claim if succeeds { question_section.calls.size == held.agenda.questions.size }
  claim if succeeds {
    every question in held.agenda.questions {
      any emit(section, _) returned _ { gives_result(section, question, held, council) }
    }
  }

  // No question of a damaged file is shown until the warning has been.
  claim before question_section(_, _, _, _) {
    damage is none or any emit(warning, _) returned _ { warning.starts_with("\nINCOMPLETE") }
  }

  emit(wording.heading(held, council), add)
  if damage is some(found) { emit(wording.damage_warning(found), add) }

  votes_by_question = held.votes.group_by(vote => vote.question)
  for question in held.agenda.questions {
    votes = votes_by_question.get(question.number) else []
    emit(question_section(question, votes, held, council), add)
    if register is some(kept) and kept.corrected.has(question.number) { emit(see_corrections, add) }
  }

  emit(notes_section(held, council), add)
  emit(corrections_section(register, held, council), add)
}

// Says that a section is headed by a question's number, and ends with that question's result.
spec fn gives_result(section: Str, question: Question, held: Meeting, council: Rules) -> Bool {
  section.starts_with("\nQuestion {question.number}: ")
    and section.ends_with("\n  Result: " + results.result_of(question, held, council) + "\n")
}

// Shows every vote on a question, and then the result that stands.
fn question_section(question: Question, votes: [Vote], held: Meeting, council: Rules) -> Text {
  proved require votes == held.votes.filter(vote => vote.question == question.number)
  claim gives_result(result, question, held, council)

  var text = wording.question_heading(question, council)
  deciding = meeting.deciding_vote(votes, question.number)
  prove deciding == meeting.deciding_vote(held.votes, question.number)
  for index, each in votes {
    invariant text.starts_with("\nQuestion {question.number}: ")

    text.add("\n  Vote {index + 1}, ")
    match each.ending {
      :abandoned(vote) => text.add("abandoned at {clock_time(vote.time)}\n")
      :left_open(vote) => text.add("still open when the records end at {clock_time(vote.time)}\n")
      :closed(vote) => {
        deciding_at = deciding?.at else panic("a question with a closed vote is decided by one")
        text.add("closed at {clock_time(vote.time)}")
        if vote.at < deciding_at { text.add(", REPLACED by a later vote") }
        if vote.at > deciding_at { text.add(", DISREGARDED, as no button was pressed") }
        text.add("\n")
        text.add(names(vote.roll_call, council) + counts(vote.roll_call, question, council))
        if vote.at == deciding_at {
          recused = held.agenda.recused_from(question.number)
          text.add(wording.late_conflicts(vote.roll_call, recused, council, "    "))
          text.add(wording.departures(vote.departed, council, "    "))
        }
      }
    }
  }

  verdict: Str = if deciding is some(vote) {
    wording.verdict_of(vote.roll_call, question, council)
  } else {
    wording.no_vote_completed
  }

  text + "\n  Result: {verdict}\n"
}

fn notes_section(held: Meeting, council: Rules) -> Text {
  if held.notes.is_empty() { return "" }

  var text = "\nNotes\n"
  for note in held.notes { text.add(wording.note_line(note, council, "  ")) }
  text
}

const see_corrections = "  A clerk has corrected this roll call. See the corrections below.\n"

fn corrections_section(register: Register?, held: Meeting, council: Rules) -> Text {
  kept = register else return wording.no_corrections_file
  if kept.entries.is_empty() { return "\nThere are no corrections.\n" }

  var text = "\nCorrections\n"
  for at, entry in kept.entries {
    text.add("\n" + wording.correction_lines(at + 1, entry, council))
  }

  for number, roll_call in kept.corrected {
    question = held.agenda.question(number) else panic("a question that was voted on was moved")
    text.add("\n  Question {number}, as corrected\n{counts(roll_call, question, council)}")
    text.add("    The result would be: {wording.verdict_of(roll_call, question, council)}\n")
  }

  text
}

fn names(roll_call: [Position], council: Rules) -> Text {
  var rows = List<List<Text>>()
  for member, position in roll_call {
    rows.push(["    {council.members[member].name}", position.words])
  }

  unicode.format_table(rows, [])
}

fn counts(roll_call: [Position], question: Question, council: Rules) -> Text {
  totals = Position.all.filter_map(position => {
    count = roll_call.count(each => each == position)
    if count > 0 or position.button is not none { "{count} {position.words}" } else { none }
  })

  "    Count: {totals.join(", ")}\n"
    + wording.quorum_and_majority(tally.for_question(roll_call, question, council), "    ")
}
