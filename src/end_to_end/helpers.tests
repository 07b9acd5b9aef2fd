// What the end-to-end tests share. A helper that only one subject needs is in that subject's file.
import codec
import sha256
import server/scenarios { CommandResult, read_file_bytes, write_file }
import ../console { Button, Event }
import ../fixtures { amendment, close, console_file, motion, open, press, sit }
import ../main { with_tool }

// ## Commands

pub const plain_report = "report meeting --rules rules"
pub const corrected_report = "report meeting --rules rules --corrections log"
pub const plain_minutes = "minutes meeting --rules rules"
pub const corrected_minutes = "minutes meeting --rules rules --corrections log"

// Returns the command that corrects a member's position.
pub fn correct(
  member: Str,
  to: Str,
  clerk: Str = "Jo",
  file: Str = "log",
  question: Int = 1,
) -> Text {
  "correct meeting --rules rules --corrections {file} --question {question} "
    + "--member '{member}' --to {to} --clerk '{clerk}' --reason 'Wrong button'"
}

// ## Answers

pub fn printed(output: [u8]) -> CommandResult { CommandResult { stdout: output.utf8_lossy() } }

pub fn failed(exit_code: u8, message: Str) -> CommandResult {
  CommandResult { exit_code, stderr: "rollcall: {message}\n" }
}

pub fn given_twice(option: Str) -> CommandResult {
  failed(2, "{option} was given twice (see --help)")
}

// Returns an answer with the warning that a salvaged file adds on standard error.
pub fn warned(damage: Str, answer: CommandResult) -> CommandResult {
  warning = "rollcall: meeting: INCOMPLETE: the records stop at {damage}. "
    + "Later votes are missing, and any vote may have been taken again.\n"
  CommandResult { ..answer, stderr: warning + answer.stderr }
}

// ## The example meeting

pub const example_meeting: [u8] = embed "../../examples/meeting.cvf"
pub const example_report: [u8] = embed "../../examples/report.txt"

// Only the first record is whole.
pub const torn_in_second_record: [u8] = example_meeting[..30]

// ## Other councils

// Returns the rules of a council whose members hold the cards 1, 2, 3 and so on.
fn rules_for(names: [Str]) -> Text {
  members = List.filled_by(names.size, at => "\{\"name\": \"{names[at]}\", \"cards\": [{at + 1}]}")
  """
    \{"council": "Eastmere",
     "members": [{members.join(", ")}],
     "quorum": \{"needs": "more than 1/2", "counts_recused": false},
     "majorities": \{"ordinary": \{"needs": "more than 1/2", "of": "votes_cast"}}}
    """
}

// The meeting is adjourned after these events.
pub fn with_council(names: [Str], events: [Event], scene: fn()) {
  with_tool(() => {
    write_file("rules", rules_for(names))
    write_file("meeting", console_file(events + [:adjourned]))
    scene()
  })
}

pub fn with_three(events: [Event], scene: fn()) {
  with_council(["Ada Okafor", "Ben Hartley", "Dev Patel"], events, scene)
}

pub fn with_five(events: [Event], scene: fn()) {
  with_council(
    ["Ada Okafor", "Ben Hartley", "Carmen Ruiz", "Dev Patel", "Lin, Grace"],
    events,
    scene,
  )
}

// ## Their business

pub const three_seated: List<Event> = [sit(1, 1), sit(2, 2), sit(3, 3)]
pub const five_seated = three_seated + [sit(4, 4), sit(5, 5)]

pub const bridge = motion(1, "Repair the bridge")
pub const depot = motion(1, "Lease the depot")
pub const five_years = amendment(2, 1, "Limit it to five years")

// A vote that closes after these buttons are pressed, from seat 1 on.
pub fn vote(question: u16, buttons: [Button]) -> List<Event> {
  presses = List.filled_by(buttons.size, at => press(u16(at + 1), buttons[at]))
  [open(question)] + presses + [close(question)]
}

// The council of three carries question 1, with everyone in favor.
pub const unanimous: List<Event> = three_seated + [bridge] + vote(1, [:yes, :yes, :yes])

// The report on such a meeting begins with this, and has the next as its first roll call.
pub const bridge_heading = """
  Eastmere, meeting of 2027-01-05

  Question 1: Repair the bridge
    Motion (ordinary), needing more than 1/2 of the votes cast
  """

pub const all_in_favor = """
      Ada Okafor   yes
      Ben Hartley  yes
      Dev Patel    yes
      Count: 3 yes, 0 no, 0 abstain
      Quorum: 3 of 3, with 2 needed
      Majority: 3 of 3, with 2 needed
  """

// ## Saved corrections

// Returns a correction as it's saved, without its line ending.
pub fn saved_line(
  member: Str,
  to: Str,
  reason: Str = "Wrong button",
  question: Int = 1,
  clerk: Str = "Jo Marsh",
) -> Text {
  digest = codec.hex(sha256.sha256(read_file_bytes("meeting") else panic("there's a meeting")))
  `{"meeting_sha256":"`
    + digest
    + `","recorded_at":"2027-01-06T09:00:00Z",`
    + "\"clerk\":\"{clerk}\",\"reason\":\"{reason}\",\"question\":{question},"
    + "\"member\":\"{member}\",\"position\":\"{to}\"}"
}

pub fn save_corrections(lines: [Text]) { write_file("log", lines.join("\n") + "\n") }
