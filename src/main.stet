// The command itself: its arguments, its files and its exit codes. No other module uses a port.
import cli
import io
import system
import ./console
import ./listing
import ./meeting { Meeting }
import ./report
import ./rules { Rules }

// Turns a council chamber's button records into named roll calls.
type Command =
  | report(meeting: cli.File, ReportOptions)  // print the roll calls
  | records(meeting: cli.File)                // list the console's records, just as they are

data ReportOptions {
  rules: cli.File,  // the council's members, quorum and majorities
  salvage: Bool,    // read a damaged file as far as the damage
}

Command is cli.Cli

table Exit   | code: u8 {
  refused    | 1
  unreadable | 2
  unwritable | 3
  incomplete | 4
}

data Failure { exit: Exit, message: Text }

fn refusal(file: cli.File, reason: Str) -> Failure {
  Failure { exit: :refused, message: "{file}: {reason}" }
}

fn read_input(file: cli.File) -> List<u8> {
  io.read(file.path()) catch e {
    fail Failure { exit: :unreadable, message: "{e.unquoted()}" }
  }
}

fn decode_meeting(file: cli.File, contents: [u8]) -> console.Recording {
  console.decode(contents) catch _ { fail refusal(file, "this isn't a voting console's file") }
}

fn read_rules(file: cli.File) -> Rules {
  contents = read_input(file)
  rules.parse(contents) catch e { fail refusal(file, e.reason) }
}

data MeetingFile { held: Meeting, damage: console.Damage? }

fn read_meeting(file: cli.File, council: Rules, salvage: Bool) -> MeetingFile {
  recording = decode_meeting(file, read_input(file))
  if recording.damage is some(damage) and not salvage {
    fail refusal(file, "{damage} (--salvage reads what comes before it)")
  }

  held = meeting.reconstruct(recording.records, council) catch e { fail refusal(file, "{e}") }
  MeetingFile { held, damage: recording.damage }
}

fn print(fill: fn(fn([u8]) fails io.Error) fails io.Error) {
  io.with_stdout(fill) catch e {
    fail Failure { exit: :unwritable, message: "the output is incomplete: {e.unquoted()}" }
  }
}

fn list_records(file: cli.File) {
  recording = decode_meeting(file, read_input(file))
  print(add => for at, record in recording.records { add(listing.line(at + 1, record)) })
  if recording.damage is some(damage) { fail refusal(file, "{damage}") }
}

fn print_report(file: cli.File, options: ReportOptions) {
  council = read_rules(options.rules)
  MeetingFile { held, damage } = read_meeting(file, council, options.salvage)
  print(add => {
    add(report.heading(held, council))
    if damage is some(found) { add(report.damage_warning(found)) }
    for question in held.agenda.questions { add(report.question_section(question, held, council)) }
    add(report.notes_section(held, council))
  })

  if damage is some(found) {
    fail Failure { exit: :incomplete, message: "{file}: the report stops at {found}" }
  }
}

fn run(command: Command) {
  match command {
    :report(file, options) => print_report(file, options)
    :records(file) => list_records(file)
  }
}

fn main() -> u8 {
  command = cli.read<Command>("rollcall") catch e { return cli.report(e) }
  run(command) catch failure {
    return io.report(failure.exit.code, "rollcall: {system.unquoted_line(failure.message)}")
  }

  0
}
