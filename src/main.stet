// The command itself: its arguments, its files and its exit codes. No other module uses a port.
import cli
import codec
import io
import sha256
import system
import ./console { QuestionNumber }
import ./corrections { Correction, Register }
import ./listing
import ./meeting { Meeting }
import ./minutes
import ./report
import ./rules { Rules, VisibleLine }
import ./tally { Position }

// A report is of the meeting and the rules that were read, and is told of any damage.
claim before report.write(held, damage, _, council, _) {
  last read_meeting(_, used, _) returned source
    and identical(source.held, held)
    and source.damage == damage
    and identical(used, council)
}

// So are the minutes.
claim before minutes.write(records, held, damage, _, council, _) {
  last read_meeting(_, used, _) returned source
    and source.records == records
    and identical(source.held, held)
    and source.damage == damage
    and identical(used, council)
}

// And so is one question's minute.
claim before minutes.excerpt(_, held, damage, _, council) {
  last read_meeting(_, used, _) returned source
    and identical(source.held, held)
    and source.damage == damage
    and identical(used, council)
}

// No file is changed, except to add a correction.
claim never uses files except [files.read, add_correction]

// Turns a council chamber's button records into named roll calls.
type Command =
  | report(meeting: cli.File, ReportOptions)    // print the roll calls
  | minutes(meeting: cli.File, MinutesOptions)  // print the votes as they go into the minutes
  | correct(meeting: cli.File, CorrectOptions)  // add a clerk's correction
  | records(meeting: cli.File)                  // list the console's records, just as they are

data ReportOptions {
  rules: cli.File,         // the council's members, quorum and majorities
  corrections: cli.File?,  // the corrections to print after the roll calls
  salvage: Bool,           // read a damaged file as far as the damage
}

data MinutesOptions {
  rules: cli.File,         // the council's members, quorum and majorities
  corrections: cli.File?,  // the corrections to print after the roll calls
  question: u16?,          // print only the question with this number
  salvage: Bool,           // read a damaged file as far as the damage
}

data CorrectOptions {
  rules: cli.File,        // the council's members, quorum and majorities
  corrections: cli.File,  // this meeting's corrections, which is created if it's missing
  question: u16,          // the question's number
  member: VisibleLine,    // the member's name
  position: Position,     // where the member really stood
  clerk: VisibleLine,     // who is making the correction
  reason: VisibleLine,    // why it's needed
  salvage: Bool,          // read a damaged file as far as the damage
}

Command is cli.Cli
CorrectOptions is cli.Cli { position as "--to" }

table Exit   | code: u8 {
  refused    | 1
  unreadable | 2
  unwritable | 3
  incomplete | 4
}

data Failure { exit: Exit, message: Text }

fn refusal(file: cli.File, reason: Str) -> Failure {
  Failure { exit: :refused, message: "{file}: {reason}" }
}

fn read_input(file: cli.File) -> List<u8> {
  io.read(file.path()) catch e {
    fail Failure { exit: :unreadable, message: "{e.unquoted()}" }
  }
}

fn decode_meeting(file: cli.File, contents: [u8]) -> console.Recording {
  console.decode(contents) catch _ { fail refusal(file, "this isn't a voting console's file") }
}

fn read_rules(file: cli.File) -> Rules {
  contents = read_input(file)
  rules.parse(contents) catch e { fail refusal(file, e.reason) }
}

data MeetingFile {
  records: List<console.Record>,
  held: Meeting,
  damage: console.Damage?,
  digest: Text,
}

fn read_meeting(file: cli.File, council: Rules, salvage: Bool) -> MeetingFile {
  claim if succeeds { salvage or result.damage is none }
  claim if succeeds {
    any read_input(_) returned contents {
      console.decode(contents).damage == result.damage
        and console.decode(contents).records == result.records
        and identical(meeting.reconstruct(console.decode(contents).records, council), result.held)
    }
  }

  contents = read_input(file)
  recording = decode_meeting(file, contents)
  if recording.damage is some(damage) and not salvage {
    fail refusal(file, "{damage} (--salvage reads what comes before it)")
  }

  held = meeting.reconstruct(recording.records, council) catch e { fail refusal(file, "{e}") }
  digest = codec.hex(sha256.sha256(contents))
  MeetingFile { records: take recording.records, held, damage: recording.damage, digest }
}

fn load_corrections(
  file: cli.File,
  contents: [u8],
  source: MeetingFile,
  council: Rules,
) -> Register {
  corrections.load(contents, source.digest, source.held, council.members) catch e {
    fail refusal(file, e.reason)
  }
}

// Returns none if no file was named.
fn read_corrections(named: cli.File?, source: MeetingFile, council: Rules) -> Register? {
  file = try named
  load_corrections(file, read_input(file), source, council)
}

fn print(fill: fn(fn([u8]) fails io.Error) fails io.Error) {
  io.with_stdout(fill) catch e {
    fail Failure { exit: :unwritable, message: "the output is incomplete: {e.unquoted()}" }
  }
}

fn list_records(file: cli.File) {
  recording = decode_meeting(file, read_input(file))
  print(add => for at, record in recording.records { add(listing.line(at + 1, record)) })
  if recording.damage is some(damage) { fail refusal(file, "{damage}") }
}

fn print_report(file: cli.File, options: ReportOptions) {
  claim before report.write(_, damage, _, _, _) { options.salvage or damage is none }

  council = read_rules(options.rules)
  source = read_meeting(file, council, options.salvage)
  register = read_corrections(options.corrections, source, council)
  print(add => report.write(source.held, source.damage, register, council, add))
  fail_if_incomplete(file, source)
}

fn print_minutes(file: cli.File, options: MinutesOptions) {
  claim before minutes.write(_, _, damage, _, _, _) { options.salvage or damage is none }
  claim before minutes.excerpt(_, _, damage, _, _) { options.salvage or damage is none }

  council = read_rules(options.rules)
  source = read_meeting(file, council, options.salvage)
  register = read_corrections(options.corrections, source, council)
  if options.question is some(number) {
    text = minutes.excerpt(
      QuestionNumber(number),
      source.held,
      source.damage,
      register,
      council,
    ) else {
      // The question may have been moved after the damage.
      if source.damage is some(damage) { warn_of_damage(file, damage) }
      fail refusal(file, "the records have no question {number}")
    }

    print(add => add(text))
  } else {
    print(add => minutes.write(source.records, source.held, source.damage, register, council, add))
  }

  fail_if_incomplete(file, source)
}

fn fail_if_incomplete(file: cli.File, source: MeetingFile) {
  if source.damage is some(damage) {
    fail Failure { exit: :incomplete, message: "{file}: the report stops at {damage}" }
  }
}

fn warn_of_damage(file: cli.File, damage: console.Damage) {
  warning = "{file}: INCOMPLETE: the records stop at {damage}. "
    + "Later votes are missing, and any vote may have been taken again."
  Log.line("rollcall: {system.unquoted_line(warning)}")
}

fn add_correction(file: cli.File, options: CorrectOptions) {
  claim never uses files except [files.read, io.update]
  claim io.update.calls.size <= 1

  council = read_rules(options.rules)
  source = read_meeting(file, council, options.salvage)
  if source.damage is some(damage) { warn_of_damage(file, damage) }

  correction = Correction {
    meeting_sha256: source.digest,
    recorded_at: Clock.now(),
    clerk: options.clerk,
    reason: options.reason,
    question: QuestionNumber(options.question),
    member: options.member,
    position: options.position,
  }

  var confirmation = ""
  io.update(options.corrections.path(), saved => {
    claim if succeeds and saved is some(kept) { kept.is_prefix_of(result) }

    earlier = saved else []
    register = load_corrections(options.corrections, earlier, source, council)
    receipt = register.review(correction, source.held, council.members) catch e {
      fail Failure { exit: :refused, message: e.reason }
    }

    confirmation =
      "Correction {receipt.number} {if receipt.is_new { "is" } else { "was already" }} recorded.\n"
    if receipt.is_new { corrections.appended(earlier, correction) } else { copy earlier }
  }) catch io.Error(e) {
    fail Failure { exit: :unwritable, message: "{e.unquoted()}" }
  }

  print(add => add(confirmation))
}

fn run(command: Command) {
  claim command is :correct(_, _) or add_correction never called

  // Only `correct --salvage` can succeed on a damaged file.
  claim if succeeds and not (command is :correct(_, options) and options.salvage) {
    every console.decode(_) returned recording { recording.damage is none }
  }

  // Even that doesn't succeed in silence.
  claim if succeeds {
    Log.line called or every console.decode(_) returned recording { recording.damage is none }
  }

  match command {
    :report(file, options) => print_report(file, options)
    :minutes(file, options) => print_minutes(file, options)
    :correct(file, options) => add_correction(file, options)
    :records(file) => list_records(file)
  }
}

fn main() -> u8 {
  claim result != 0 or run never failed

  command = cli.read<Command>("rollcall", reject_repeats: true) catch e { return cli.report(e) }
  run(command) catch failure {
    return io.report(failure.exit.code, "rollcall: {system.unquoted_line(failure.message)}")
  }

  0
}
