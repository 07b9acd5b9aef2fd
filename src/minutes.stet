// Writes out a meeting's votes as they go into the minutes, whole or for one question.
import ./attendance { Movement }
import ./blocks { Sources, gives_result, group, question_block }
import ./console { Damage, QuestionNumber, Record }
import ./corrections { Register }
import ./meeting { Meeting }
import ./printing { emit }
import ./proceedings { Item }
import ./rules { MemberIndex, Rules }
import ./wording { clock_time }

pub fn write<E>(
  records: [Record],
  held: Meeting,
  damage: Damage?,
  register: Register?,
  council: Rules,
  add: fn([u8]) fails E,
) {
  // Every question has one block, whose result is the one that the report gives.
  claim if succeeds { question_block.calls.size == held.agenda.questions.size }
  claim if succeeds {
    every question in held.agenda.questions {
      any emit(block, _) returned _ { gives_result(block, question, held, council) }
    }
  }

  // Those blocks are the ones that `excerpt` gives.
  claim if succeeds {
    every item in proceedings.items(held) {
      any emit(block, _) returned _ {
        block == question_block(item, Sources(proceedings.items(held), held, register, council))
      }
    }
  }

  // Nothing from a damaged file but its heading is shown until the warning has been.
  claim before emit(text, _) {
    damage is none
      or text == wording.heading(held, council)
      or text.starts_with("\nINCOMPLETE")
      or any emit(warning, _) returned _ { warning.starts_with("\nINCOMPLETE") }
  }

  emit(wording.heading(held, council), add)
  if damage is some(found) { emit(wording.damage_warning(found), add) }

  movements = attendance.movements(records, council.members)
  emit(attendance_block(movements, council), add)
  emit(unapplied_conflicts(held, council), add)

  ordered = proceedings.items(held)
  sources = Sources(ordered, held, register, council)
  for at, item in ordered {
    invariant every done in ordered[..at] {
      any emit(block, _) returned _ { gives_result(block, done.question, held, council) }
    }

    if at > 0 and ordered[at - 1].decision is some(previous) and item.decision is some(next) {
      emit(comings_and_goings(attendance.lasting(movements, previous.at, next.at), council), add)
    }

    emit(question_block(item, sources), add)
  }

  if register is none { emit(wording.no_corrections_file, add) }
}

// Returns one question's minute on its own, or none if the meeting has no such question.
pub fn excerpt(
  number: QuestionNumber,
  held: Meeting,
  damage: Damage?,
  register: Register?,
  council: Rules,
) -> Text? {
  claim (result is not none) == held.agenda.has(number)

  // It's the block that the full minutes have, with only the warning before it and one line after.
  claim if result is some(text) {
    any item in proceedings.items(held) {
      item.question.number == number
        and "\n" + text
          == (if damage is some(found) { wording.damage_warning(found) } else { "" })
            + question_block(item, Sources(proceedings.items(held), held, register, council))
            + (if register is none { wording.no_corrections_file } else { "" })
    }
  }

  // A damaged file is never passed off as whole. A whole one's minute begins with the question.
  claim if result is some(text) {
    text.starts_with(if damage is none { "Question {number}: " } else { "INCOMPLETE" })
  }

  ordered = proceedings.items(held)
  item = try ordered.first_where(each => each.question.number == number)
  sources = Sources(ordered, held, register, council)

  // The warning stays, or a letter could give as final a vote that was taken again.
  var text = if damage is some(found) { wording.damage_warning(found) } else { "" }
  text.add(question_block(item, sources))
  if register is none { text.add(wording.no_corrections_file) }
  text.trim_prefix("\n")
}

fn attendance_block(movements: [Movement], council: Rules) -> Text {
  attended = Set.of(movements.map(movement => movement.member))
  everyone = List.filled_by(council.members.size, member => MemberIndex(member))
  "\n"
    + group("Attended", everyone.filter(member => attended.has(member)), council)
    + group("Did not attend", everyone.filter(member => not attended.has(member)), council)
}

fn unapplied_conflicts(held: Meeting, council: Rules) -> Text {
  notes = held.notes.filter(note => note.remark.is_unapplied_conflict())
  if notes.is_empty() { return "" }

  var text = "\n"
  for note in notes { text.add(wording.note_line(note, council, "")) }
  text
}

fn comings_and_goings(movements: [Movement], council: Rules) -> Text {
  if movements.is_empty() { return "" }

  var text = "\n"
  for movement in movements {
    name = council.members[movement.member].name
    text.add("{name} {movement.direction.name} at {clock_time(movement.time)}\n")
  }

  text
}
