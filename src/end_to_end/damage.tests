// Console files that are damaged or unfinished, with and without --salvage.
import server/scenarios { CommandResult, read_file_bytes, run_command, write_file }
import ../console
import ../fixtures { console_file, open, press }
import ../main { with_tool }
import ../tally { Position }
import ./helpers {
  bridge, correct, corrected_report, depot, example_meeting, example_report, failed, five_seated,
  plain_minutes, plain_report, printed, three_seated, torn_in_second_record, vote, warned,
  with_council, with_five,
}

const adjournment_size = 11  // A record with no body

// The example ends with the close of the second vote on question 1, and then the adjournment. This
// lacks the last byte of that close, so the first vote, which was lost, still stands.
const torn_in_last_close: [u8] = example_meeting[..example_meeting.size - adjournment_size - 1]
const last_close_damage = "record 37, at byte 608: the file ends inside this record"

type Offset = Int where 4 <= it < example_meeting.size  // The first four bytes aren't in a record.

// Returns the example, cut off before one of its bytes or else with a bit of that byte flipped.
fn damaged_example(at: Offset, is_cut: Bool) -> List<u8> {
  var file = copy example_meeting
  if is_cut { file.truncate(at) } else { file[at] ^= 1 }
  file
}

// ## The records and the report

test "records lists a damaged file as far as the damage" with scenarios {
  with_tool(() => {
    write_file("torn", torn_in_second_record)
    expect run_command("records torn") == CommandResult {
      ..failed(1, "torn: record 2, at byte 21: the file ends inside this record"),
      stdout: "    1  19:00:00  seat 1: card 101 inserted\n",
    }
  })
}

test "a salvaged report says that it's incomplete" with scenarios {
  with_tool(() => {
    write_file("torn", torn_in_last_close)
    salvaged = run_command("report torn --rules rules --salvage")
    expect salvaged.exit_code == 4
    expect salvaged.stderr.starts_with("rollcall: torn: the report stops at record 37,")
    expect salvaged.stdout.lines()[2].starts_with("INCOMPLETE: this report stops at record 37,")
    expect salvaged.stdout.contains("still open when the records end at 19:05:50\n\n  Result: LOST")

    write_file("torn", "CVF1")
    expect run_command("report torn --rules rules --salvage").exit_code == 4
    expect run_command("{plain_report} --salvage") == printed(example_report)
  })
}

test "whatever a command makes of a damaged file, it says where the damage is" (
  at: Offset,
  is_cut: Bool,
  is_about_amendment: Bool,
  position: Position,
) with scenarios {
  file = damaged_example(at, is_cut)
  damage = console.decode(file).damage else panic("the file was damaged")
  correction = correct("Dev Patel", position.name, question: if is_about_amendment { 2 } else { 1 })
  with_tool(() => {
    write_file("meeting", file)
    for command in ["records meeting", plain_report, correction] {
      expect run_command(command).stderr.contains("{damage}")
    }

    // The second correction is a repeat.
    for command in [plain_report, correction, correction] {
      expect run_command("{command} --salvage").stderr.contains("{damage}")
    }
  })
}

// ## Corrections

test "a damaged file is only corrected with --salvage, and its report stays incomplete"
    with scenarios {
  with_tool(() => {
    // The second vote on question 1 is lost, so the correction is to the first.
    write_file("meeting", torn_in_last_close)
    expect run_command(correct("Dev Patel", "yes"))
      == failed(1, "meeting: {last_close_damage} (--salvage reads what comes before it)")
    expect read_file_bytes("log") is none
    expect run_command(correct("Dev Patel", "yes") + " --salvage")
      == warned(last_close_damage, printed("Correction 1 is recorded.\n"))
    expect run_command(corrected_report).exit_code == 1

    salvaged = run_command("{corrected_report} --salvage")
    expect salvaged.exit_code == 4
    expect salvaged.stdout.lines()[2].starts_with("INCOMPLETE: this report stops at record 37,")
    expect salvaged.stdout.contains(`Question 1: Dev Patel, from "absent" to "yes"`)
    expect salvaged.stdout.ends_with("The result would be: CARRIED\n")

    // If the whole file turns up, that correction mustn't move to the second vote.
    write_file("meeting", example_meeting)
    expect run_command(corrected_report)
      == failed(1, "log: correction 1: it was made for another console file")
  })
}

test "a vote that closed after the damage can't be corrected" with scenarios {
  with_tool(() => {
    // This byte is in the first vote on question 1, after question 2's.
    scratched = damaged_example(420, is_cut: false)
    write_file("meeting", scratched)
    damage = "record 23, at byte 411: the checksum is wrong"
    expect run_command(correct("Dev Patel", "yes") + " --salvage")
      == warned(damage, failed(1, "no vote on question 1 was completed"))
    expect run_command(correct("Dev Patel", "yes", question: 2) + " --salvage")
      == warned(damage, printed("Correction 1 is recorded.\n"))
    expect read_file_bytes("meeting") == scratched
  })
}

// ## The minutes

test "minutes from a damaged file are refused, or begin with the report's warning" (
  at: Offset,
  is_cut: Bool,
) with scenarios {
  file = damaged_example(at, is_cut)
  with_tool(() => {
    write_file("meeting", file)
    expect run_command(plain_minutes) == run_command(plain_report)

    salvaged = run_command("{plain_minutes} --salvage")
    report = run_command("{plain_report} --salvage")
    expect salvaged.exit_code == 4 and salvaged.stderr == report.stderr
    expect salvaged.stdout.lines()[2].starts_with("INCOMPLETE")
    expect salvaged.stdout.lines()[..5] == report.stdout.lines()[..5]
  })
}

test "minutes of an unfinished file need --salvage, and count the vote that's still open"
    with scenarios {
  with_five([], () => {
    retake = [open(1), press(1, :no), press(2, :no)]
    write_file(
      "meeting",
      console_file(three_seated + [bridge] + vote(1, [:yes, :yes, :no]) + retake),
    )
    damage = "record 13, at byte 203: the file ends before the meeting is adjourned"
    expect run_command(plain_minutes)
      == failed(1, "meeting: {damage} (--salvage reads what comes before it)")

    minutes = """
      Eastmere, meeting of 2027-01-05

      INCOMPLETE: this report stops at record 13, at byte 203: the file ends before the meeting is adjourned.
      Later business is missing, and any vote below may have been taken again.

      Attended (3): Ada Okafor; Ben Hartley; Carmen Ruiz
      Did not attend (2): Dev Patel; Lin, Grace

      Question 1: Repair the bridge
        Motion (ordinary), needing more than 1/2 of the votes cast
        Result: CARRIED (vote 1 of 2, closed at 19:01:20)
        For (2): Ada Okafor; Ben Hartley
        Against (1): Carmen Ruiz
        Absent (2): Dev Patel; Lin, Grace
        Quorum: 3 of 5, with 3 needed
        Majority: 2 of 3, with 2 needed

      No file of corrections was given.

      """
    expect run_command("{plain_minutes} --salvage")
      == CommandResult { ..failed(4, "meeting: the report stops at {damage}"), stdout: minutes }
  })
}

test "a salvaged minute keeps the warning, since its vote may have been taken again"
    with scenarios {
  with_tool(() => {
    // The second vote on question 1, which carried, is lost.
    write_file("meeting", torn_in_last_close)
    expect run_command("{plain_minutes} --question 1")
      == failed(1, "meeting: {last_close_damage} (--salvage reads what comes before it)")

    salvaged = run_command("{plain_minutes} --question 1 --salvage")
    expect salvaged.exit_code == 4
    expect salvaged.stderr == "rollcall: meeting: the report stops at {last_close_damage}\n"
    expect salvaged.stdout.starts_with("""
      INCOMPLETE: this report stops at {last_close_damage}.
      Later business is missing, and any vote below may have been taken again.

      Question 1: Lease the old depot to Hartley Boats
      """)
    expect salvaged.stdout.contains("  Result: LOST (vote 1 of 2, ")
  })
}

test "from any damaged file, a minute is the salvaged minutes' warning and block, or is refused" (
  at: Offset,
  is_cut: Bool,
  is_about_amendment: Bool,
) with scenarios {
  file = damaged_example(at, is_cut)
  damage = console.decode(file).damage else panic("the file was damaged")
  number = if is_about_amendment { 2 } else { 1 }
  with_tool(() => {
    write_file("meeting", file)
    whole = run_command("{plain_minutes} --salvage")
    parts = whole.stdout.split_text("\n\n").list()
    expected = if parts.first_where(part => part.starts_with("Question {number}: "))
        is some(block) {
      CommandResult { ..whole, stdout: "{parts[1]}\n\n{block}\n\n{parts[parts.size - 1]}" }
    } else {
      warned("{damage}", failed(1, "meeting: the records have no question {number}"))
    }

    expect run_command("{plain_minutes} --salvage --question {number}") == expected
  })
}

// ## A retake that was lost

const retake_damage = "record 20, at byte 305: the file ends inside this record"

// Question 1 is lost, and would then carry, but the file ends in the checksum of that retake's
// close.
fn with_torn_retake(scene: fn()) {
  events = five_seated
    + [depot]
    + vote(1, [:yes, :yes, :no, :no, :no])
    + vote(1, [:yes, :yes, :yes, :no, :no])
  file = console_file(events)
  with_council(["Ada Okafor", "Ben Hartley", "Carmen Ruiz", "Dev Patel", "Eve Lund"], [], () => {
    write_file("meeting", file[..file.size - 3])
    scene()
  })
}

test "if a retake's close is torn, the report and the minute go by the earlier vote"
    with scenarios {
  incomplete = failed(4, "meeting: the report stops at {retake_damage}")
  warning = """
    INCOMPLETE: this report stops at {retake_damage}.
    Later business is missing, and any vote below may have been taken again.
    """
  report = """
    Eastmere, meeting of 2027-01-05

    {warning}

    Question 1: Lease the depot
      Motion (ordinary), needing more than 1/2 of the votes cast

      Vote 1, closed at 19:02:00
        Ada Okafor   yes
        Ben Hartley  yes
        Carmen Ruiz  no
        Dev Patel    no
        Eve Lund     no
        Count: 2 yes, 3 no, 0 abstain
        Quorum: 5 of 5, with 3 needed
        Majority: 2 of 5, with 3 needed

      Vote 2, still open when the records end at 19:03:00

      Result: LOST

    No file of corrections was given.

    """
  minute = """
    {warning}

    Question 1: Lease the depot
      Motion (ordinary), needing more than 1/2 of the votes cast
      Result: LOST (vote 1 of 2, closed at 19:02:00)
      For (2): Ada Okafor; Ben Hartley
      Against (3): Carmen Ruiz; Dev Patel; Eve Lund
      Quorum: 5 of 5, with 3 needed
      Majority: 2 of 5, with 3 needed

    No file of corrections was given.

    """
  with_torn_retake(() => {
    expect run_command("{plain_report} --salvage") == CommandResult { ..incomplete, stdout: report }
    expect run_command("{plain_minutes} --salvage --question 1")
      == CommandResult { ..incomplete, stdout: minute }
  })
}

test "if a retake's close is torn, a correction is to the earlier vote" with scenarios {
  with_torn_retake(() => {
    expect run_command(correct("Carmen Ruiz", "yes", "Jo Marsh") + " --salvage")
      == warned(retake_damage, printed("Correction 1 is recorded.\n"))
  })
}
