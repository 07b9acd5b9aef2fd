// Writes out a meeting's votes as they go into the minutes.
import ./console { Damage }
import ./corrections { Register }
import ./meeting { Meeting }
import ./report { emit }
import ./rules { MemberIndex, Rules }

pub fn write<E>(
  held: Meeting,
  damage: Damage?,
  register: Register?,
  council: Rules,
  add: fn([u8]) fails E,
) {
  emit(report.heading(held, council), add)
  if damage is some(found) { emit(report.damage_warning(found), add) }
  emit(attendance(held, council), add)
  if register is none { emit(report.no_corrections_file, add) }
}

fn attendance(held: Meeting, council: Rules) -> Text {
  attended = Set.of(held.movements.map(movement => movement.member))
  everyone = List.filled_by(council.members.size, member => MemberIndex(member))
  "\n"
    + group("Attended", everyone.filter(member => attended.has(member)), council)
    + group("Did not attend", everyone.filter(member => not attended.has(member)), council)
}

fn group(label: Str, members: [MemberIndex], council: Rules) -> Text {
  if members.is_empty() { return "" }

  names = members.map(member => council.members[member].name)
  "{label} ({members.size}): {names.join("; ")}\n"
}
