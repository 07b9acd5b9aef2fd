import ./fixtures {
  abandon, amendment, close, console_file, declare, framed, leave, motion, open, press, sit, timed,
}

const one_of_each: List<Event> = [
  sit(1, 101),
  leave(65_535),
  motion(1, "Café tables"),
  amendment(2, 1),
  declare(4_000_000_000, 1),
  open(2),
  press(1, :yes),
  press(1, :no),
  press(1, :abstain),
  abandon(2),
  close(2),
  :adjourned,
]

fn flaw_of(file: [u8]) -> Flaw? { decode(file).damage?.flaw }

test "every type of record reads back" {
  expect decode(console_file(one_of_each))
    == Recording { records: timed(one_of_each), damage: none }
}

test "any fields read back" (seat: u16, card: u32, number: u16, button: Button, title: Text) {
  events: List<Event> = [
    sit(seat, card),
    press(seat, button),
    amendment(number, seat, title),
    declare(card, number),
    :adjourned,
  ]
  expect decode(console_file(events)) == Recording { records: timed(events), damage: none }
}

test "another kind of file is refused" {
  expect decode(each("", "CVF", "CVF2", "minutes")) fails NotAConsoleFile {}
}

// Checks that the damage is noticed, and that only true records come before it.
fn expect_damaged(file: [u8]) {
  recording = decode(file)
  expect recording.damage is not none
  expect recording.records == timed(one_of_each[..recording.records.size])
}

test "a cut anywhere is noticed" {
  file = console_file(one_of_each)
  for size in magic.size..file.size { expect_damaged(file[..size]) }
}

test "a flipped bit anywhere is noticed" {
  var file = console_file(one_of_each)
  for at in magic.size..file.size {
    for bit in 0..8 {
      file[at] ^= u8(1 << bit)
      expect_damaged(file)
      file[at] ^= u8(1 << bit)
    }
  }
}

type Business = List<Event> where it.size <= 8
type Mask = u8 where it > 0

// Returns a meeting that the console could record, which has one adjournment and no overlong kind.
fn recordable(business: [Event]) -> List<Event> {
  var events = business.filter(event => event is not :adjourned)
  for edit event in events {
    if edit event is :moved(question) { question.kind = copy question.kind.first_bytes(255) }
  }

  events + [:adjourned]
}

// Returns where each record starts, and then where the last one ends.
fn boundaries(events: [Event]) -> List<Size> {
  List.filled_by(events.size + 1, count => Size(console_file(events[..count]).size))
}

test "any file that's cut keeps just its whole records, and says where it stops" (
  business: Business,
) {
  events = recordable(business)
  (file, starts) = (console_file(events), boundaries(events))
  expect decode(file) == Recording { records: timed(events), damage: none }
  for count in 0..events.size {
    for size in starts[count]..starts[count + 1] {
      flaw: Flaw = if size == starts[count] { :unfinished } else { :cut_short }
      expect decode(file[..size]) == Recording {
        records: timed(events[..count]),
        damage: Damage { record_number: count + 1, offset: starts[count], flaw },
      }
    }
  }
}

test "any file with a changed byte stops at that byte's record" (business: Business, mask: Mask) {
  events = recordable(business)
  starts = boundaries(events)
  var file = console_file(events)
  for count in 0..events.size {
    for at in starts[count]..starts[count + 1] {
      file[at] ^= mask
      recording = decode(file)
      file[at] ^= mask
      expect recording.records == timed(events[..count])
      expect recording.damage?.offset == starts[count]
    }
  }
}

test "any file stops where a record was lost, repeated or swapped" (business: Business) {
  events = recordable(business)
  (file, starts) = (console_file(events), boundaries(events))
  for count in 0..events.size - 1 {
    (start, middle, end) = (starts[count], starts[count + 1], starts[count + 2])
    lost = concat([file[..start], file[middle..]])
    repeated = concat([file[..middle], file[start..]])
    swapped = concat([file[..start], file[middle..end], file[start..middle], file[end..]])
    expect decode(lost).damage?.offset == start
    expect decode(repeated).damage?.offset == middle
    expect decode(swapped).damage?.offset == start
  }
}

test "a whole record that's lost, repeated or moved is noticed" {
  file = console_file([press(1, :yes), press(1, :no), :adjourned])
  (yes, no, end) = (file[4..18], file[18..32], file[32..])
  expect flaw_of(concat([magic, yes, no, end])) is none
  expect flaw_of(concat([magic, yes, end])) == :bad_checksum
  expect flaw_of(concat([magic, yes, no, yes, end])) == :bad_checksum
  expect flaw_of(concat([magic, no, yes, end])) == :bad_checksum
}

test "a file has to end with the adjournment" {
  expect decode(console_file([leave(1)])).damage
    == Damage { record_number: 2, offset: 17, flaw: :unfinished }
  expect flaw_of(console_file([:adjourned, leave(1)])) == :overrun
  expect flaw_of(console_file([:adjourned])[..9]) == :cut_short
}

test "a record has to fit its type, even if its checksum is right" {
  expect flaw_of(framed([(11, [])])) == :malformed
  expect flaw_of(framed([(2, [0])])) == :malformed
  expect flaw_of(framed([(2, [0, 1, 0])])) == :malformed
  expect flaw_of(framed([(3, [0, 1, 4])])) == :malformed
  expect flaw_of(framed([(4, [0, 1, 2, 'a'])])) == :malformed
  expect flaw_of(framed([(4, [0, 1, 1, 'a', 0xff])])) == :malformed
}
