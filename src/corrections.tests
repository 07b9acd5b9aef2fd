import ./console { Button, Event }
import ./fixtures { Gap, close, council, motion, open, press, sit, spaced, timed }

// Only Ada is there. She votes yes on 1, no vote is held on 2, and she abstains when 3 is taken
// again.
fn held() -> Meeting {
  events = [sit(1, 101), motion(1), motion(2), motion(3)]
    + vote(1, :yes)
    + vote(3, :no)
    + vote(3, :abstain)
  meeting.reconstruct(timed(events), council())
}

fn vote(question: u16, button: Button) -> List<Event> {
  [open(question), press(1, button), close(question)]
}

const to_no = Correction {
  meeting_sha256: "abc",
  recorded_at: Moment.epoch(),
  clerk: "Jo",
  reason: "Slipped",
  question: QuestionNumber(1),
  member: "Ada Okafor",
  position: :no,
}

fn loaded(file: [u8]) -> Register { load(file, "abc", held(), council().members) }

fn reviewed(file: [u8], correction: Correction) -> Receipt {
  loaded(file).review(correction, held(), council().members)
}

test "a correction is saved as one line" {
  expect appended("", to_no).utf8_lossy()
    == `{"meeting_sha256":"abc","recorded_at":"1970-01-01T00:00:00.000Z","clerk":"Jo",`
      + `"reason":"Slipped","question":1,"member":"Ada Okafor","position":"no"}`
      + "\n"
}

test "any clerk and reason read back" (clerk: Line, reason: Line, position: Position) {
  correction = Correction { ..to_no, clerk, reason, position }
  expect loaded(appended("", correction)).entries == [Entry { correction, member: 0, was: :yes }]
}

test "a file that was saved with an invisible clerk can still be read" {
  expect loaded(appended("", Correction { ..to_no, clerk: "\u{feff}" })).entries.size == 1
}

test "a later correction follows an earlier one, and both are kept" {
  first = appended("", to_no)
  file = appended(first[..first.size - each(0, 1)], Correction {
    ..to_no,
    member: "ada okafor",
    position: :abstain,
  })

  register = loaded(file)
  expect register.entries.map(entry => entry.was) == [:yes, :no]
  expect register.corrected[QuestionNumber(1)][..2] == [:abstain, :absent]
}

test "a correction changes only its own member, in the vote that decided its own question" {
  var file = List<u8>()
  for correction in [
    Correction { ..to_no, question: QuestionNumber(3), member: "Ben Hartley" },
    to_no,
    Correction { ..to_no, question: QuestionNumber(3), member: "Ben Hartley", position: :recused },
    Correction { ..to_no, member: "Carmen Ruiz", position: :yes },
  ] {
    file = appended(file, correction)
  }

  register = loaded(file)
  expect register.entries.map(entry => entry.was) == [:absent, :yes, :no, :absent]
  expect register.corrected[QuestionNumber(1)][..4] == [:no, :absent, :yes, :absent]
  expect register.corrected[QuestionNumber(3)][..4] == [:abstain, :recused, :absent, :absent]
}

test "a file that an editor has saved can still be read once it's added to" {
  line = json.encode(to_no)
  earlier = each("", "\u{feff}") + each("", line, "{line}\n", "{line}\r", "{line}\r\n")
  expect loaded(appended(earlier, to_no)).entries.size == loaded(earlier).entries.size + 1
}

type Blank = space | tab
data BlankLine { blanks: List<Blank>, has_cr: Bool }

fn BlankLine.padding(self) -> Text {
  @blanks.map(b => if b is :tab { "\t" } else { " " }).join("")
}

fn blank_lines(lines: [BlankLine]) -> Text {
  lines.map(line => line.padding() + if line.has_cr { "\r\n" } else { "\n" }).join("")
}

type Written = ada(Position) | ben(Position) | stranger | torn

fn Written.line(self) -> List<u8> {
  match self {
    :ada(position) => appended("", Correction { ..to_no, position })
    :ben(position) => appended("", Correction { ..to_no, member: "Ben Hartley", position })
    :stranger => appended("", Correction { ..to_no, member: "Zed" })
    :torn => copy "\{\"clerk\":\n".bytes
  }
}

// Returns a file's entries, or why it's refused.
fn meaning(file: [u8]) -> (List<Entry>, Text) {
  register = loaded(file) catch Rejected(e) { return ([], e.reason) }
  (register.entries, "")
}

test "blank lines never change what a file means, before or after it's added to" (
  has_mark: Bool,
  lines: List<(List<BlankLine>, Written)>,
  at_end: List<BlankLine>,
  unfinished: BlankLine,
) {
  var plain = List<u8>(), padded = concat([if has_mark { "\u{feff}" } else { "" }])
  for (before, written) in lines {
    plain.extend(written.line())
    padded.extend(concat([blank_lines(before), written.line()]))
  }

  padded.extend(blank_lines(at_end) + unfinished.padding())
  expect meaning(padded) == meaning(plain)
  expect meaning(appended(padded, to_no)) == meaning(appended(plain, to_no))
}

test "a line that only looks blank is broken, and is numbered without the blank ones" {
  line = each("\u{a0}", "\u{200b}", "\u{feff}", "\u{c}", "\u{b}", "\u{0}", " \r ", "\r\r", " x")
  file = concat([appended("\n", to_no), " \n", line, "\n"])
  expect meaning(file).1.starts_with("correction 2 can't be read: ")
}

test "a correction that's submitted twice is only added once" {
  expect reviewed("", to_no) == Receipt { number: 1, is_new: true }
  expect reviewed(appended("", to_no), to_no) == Receipt { number: 1, is_new: false }
}

test "a repeat is of the same member's correction on the same question" {
  on_three = Correction { ..to_no, question: QuestionNumber(3) }
  for_ben = Correction { ..to_no, member: "Ben Hartley" }
  expect reviewed(appended("", to_no), on_three) == Receipt { number: 2, is_new: true }
  expect reviewed(appended("", to_no), for_ben) == Receipt { number: 2, is_new: true }

  file = appended(appended(appended("", to_no), on_three), for_ben)
  for at, repeat in [to_no, on_three, for_ben] {
    expect reviewed(file, repeat) == Receipt { number: at + 1, is_new: false }
    expect reviewed(file, Correction { ..repeat, reason: "Another" }) fails Rejected { .. }
  }
}

test "a member is found, however wide the spaces in their name are" (
  listed: [Gap; 2],
  typed: [Gap; 2],
) {
  var members = copy council().members
  members[1].name = spaced(["Ben", "van", "Dyke"], listed)
  correction = Correction { ..to_no, member: spaced(["ben", "Van", "DYKE"], typed) }
  expect load(appended("", correction), "abc", held(), members).entries
    == [Entry { correction, member: 1, was: :absent }]
}

test "a clerk's repeat is known, however wide the spaces in their name are" (
  first: [Gap; 2],
  again: [Gap; 2],
) {
  file = appended("", Correction { ..to_no, clerk: spaced(["Jo", "A.", "Marsh"], first) })
  expect reviewed(file, Correction { ..to_no, clerk: spaced(["Jo", "A.", "Marsh"], again) })
    == Receipt { number: 1, is_new: false }
}

test "any other difference in the clerk or the reason isn't a repeat" {
  first = Correction { ..to_no, clerk: "Jo Marsh", reason: "Wrong button" }
  file = appended("", first)
  for clerk in ["jo marsh", " Jo Marsh", "Jo Marsh ", "JoMarsh"] {
    expect reviewed(file, Correction { ..first, clerk }) fails Rejected { .. }
  }

  expect reviewed(file, Correction { ..first, reason: "Wrong  button" }) fails Rejected { .. }
}

test "a correction that was reversed can be made again" {
  file = appended(appended("", to_no), Correction { ..to_no, position: :yes })
  expect reviewed(file, to_no) == Receipt { number: 3, is_new: true }
}

test "a correction has to fit the meeting, and change something" {
  expect reviewed("", Correction { ..to_no, member: "Zed" }) fails Rejected {
    reason: "no member is named Zed",
  }

  expect reviewed("", Correction { ..to_no, question: QuestionNumber(2) }) fails Rejected {
    reason: "no vote on question 2 was completed",
  }

  expect reviewed("", Correction { ..to_no, position: :yes }) fails Rejected {
    reason: `Ada Okafor is already recorded as "yes" on question 1`,
  }

  expect reviewed(appended("", to_no), Correction { ..to_no, clerk: "Sam" }) fails Rejected {
    reason: `Ada Okafor is already recorded as "no" on question 1`,
  }
}

test "a damaged file, or another meeting's, is refused" {
  expect loaded(appended("", to_no)[..40]) fails Rejected { .. }
  expect loaded(appended("", Correction { ..to_no, meeting_sha256: "def" })) fails Rejected {
    reason: "correction 1: it was made for another console file",
  }
}
