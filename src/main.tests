// These tests run the real main on a simulated machine.
import server/scenarios {
  check_all_or_nothing, check_concurrent, read_file_bytes, run_command, write_file,
}
import ./console { Button, Event }
import ./end_to_end/helpers {
  all_in_favor, bridge, bridge_heading, correct, corrected_minutes, corrected_report, depot,
  example_meeting, example_report, failed, five_seated, five_years, given_twice, plain_minutes,
  plain_report, printed, save_corrections, saved_line, three_seated, unanimous, vote, with_five,
  with_three,
}
import ./fixtures {
  abandon, amendment, close, console_file, declare, example_rules, leave, motion, open, press, sit,
}

// Runs a scene on a machine that has the example's files, named "meeting" and "rules".
pub fn with_tool(scene: fn()) {
  scenarios.run(
    main,
    autostart: false,
    files: [("meeting", example_meeting), ("rules", example_rules)],
    scene,
  )
}

test "report notes what it couldn't count, and a conflict that came too late" with scenarios {
  with_tool(() => {
    write_file("meeting", console_file([
      sit(1, 999),
      motion(1),
      open(1),
      press(1, :yes),
      close(1),
      press(1, :no),
      declare(999, 1),
      declare(103, 1),
      declare(101, 1),
      :adjourned,
    ]))
    expect run_command(plain_report).stdout.ends_with("""
          Ada Okafor declared a conflict only after this vote closed
          Carmen Ruiz declared a conflict only after this vote closed

        Result: NOT DECIDED, as there was no quorum

      Notes
        19:00:00  Card 999 in seat 1 belongs to no member (record 1)
        19:00:30  Not counted: yes on question 1 from seat 1, with no identified member (record 4)
        19:00:50  Not counted: no from seat 1, with no vote open (record 6)
        19:01:00  Not applied: a conflict on question 1 for card 999, which belongs to no member (record 7)
        19:01:10  Carmen Ruiz declared a conflict on question 1 (record 8)
        19:01:20  Ada Okafor declared a conflict on question 1 (record 9)

      No file of corrections was given.

      """)
  })
}

test "corrections follow the roll calls, which stay as they were" with scenarios {
  with_tool(() => {
    expect run_command(correct("Dev Patel", "no")) == printed("Correction 1 is recorded.\n")
    expect run_command(correct("grace lin", "not-voting", "Sam"))
      == printed("Correction 2 is recorded.\n")
    expect run_command(correct("Dev Patel", "no"))
      == printed("Correction 1 was already recorded.\n")

    ending = """
      Corrections

        Correction 1, by Jo on 2027-03-01 at 09:00:00 UTC
          Question 1: Dev Patel, from "yes" to "no"
          Reason: Wrong button

        Correction 2, by Sam on 2027-03-01 at 09:00:00 UTC
          Question 1: Grace Lin, from "no" to "not voting"
          Reason: Wrong button

        Question 1, as corrected
          Count: 3 yes, 2 no, 0 abstain, 1 not voting, 1 recused
          Quorum: 6 of 7, with 4 needed
          Majority: 3 of 6, with 4 needed
          The result would be: LOST
      """
    pointer = "  A clerk has corrected this roll call. See the corrections below.\n"
    expected = example_report
      .replace("\nQuestion 2:", "{pointer}\nQuestion 2:")
      .replace("No file of corrections was given.", ending)
    expect run_command(corrected_report) == printed(expected)
    expect read_file_bytes("meeting") == example_meeting
  })
}

test "a correction that's refused saves nothing" with scenarios {
  with_tool(() => {
    expect run_command(correct("Zed", "no")) == failed(1, "no member is named Zed")
    expect run_command(correct("Dev Patel", "no", clerk: " ")).exit_code == 2
    expect run_command(corrected_report) == failed(2, "log: no such file or folder")
  })
}

test "a second member isn't corrected in place of the first" with scenarios {
  with_tool(() => {
    expect run_command(correct("Dev Patel", "no") + " --member 'Ada Okafor'")
      == given_twice("--member")
    expect read_file_bytes("log") is none
  })
}

test "a second file of corrections doesn't hide the first" with scenarios {
  with_tool(() => {
    expect run_command(correct("Dev Patel", "no")).exit_code == 0
    write_file("empty", "")
    expect run_command("{corrected_report} --corrections empty") == given_twice("--corrections")
  })
}

test "a correction isn't written into the console's file or the rules" with scenarios {
  with_tool(() => {
    for file in ["meeting", "rules"] {
      expect run_command(correct("Dev Patel", "no", file: file)).exit_code == 1
    }

    expect read_file_bytes("meeting") == example_meeting
    expect read_file_bytes("rules") == example_rules
  })
}

test "one meeting's corrections aren't applied to another" with scenarios {
  with_tool(() => {
    expect run_command(correct("Dev Patel", "no")).exit_code == 0
    write_file("meeting", console_file([motion(1), open(1), close(1), :adjourned]))
    refused = failed(1, "log: correction 1: it was made for another console file")
    expect run_command(corrected_report) == refused
    expect run_command(correct("Grace Lin", "yes")) == refused
  })
}

test "two clerks at once act as if one followed the other" with scenarios {
  other = each(correct("Dev Patel", "abstain", "Sam"), correct("Dev Patel", "no"), corrected_report)
  with_tool(() => check_concurrent(correct("Dev Patel", "no"), other, reads: [corrected_report]))
}

test "whatever fails, a correction is saved whole or not at all" with scenarios {
  with_tool(() => {
    expect run_command(correct("Grace Lin", "yes")).exit_code == 0
    check_all_or_nothing(correct("Dev Patel", "no"), reads: [corrected_report])
  })
}

// ## A council of three

test "blank lines in a file of corrections are passed over, and kept" with scenarios {
  with_three(unanimous, () => {
    file = "\n{saved_line("Ben Hartley", "no")}\r\n \t\r\n{saved_line("Ada Okafor", "abstain")}\n\n"
    write_file("log", file)
    expect run_command(corrected_report) == printed("""
      {bridge_heading}

        Vote 1, closed at 19:01:20
      {all_in_favor}

        Result: CARRIED
        A clerk has corrected this roll call. See the corrections below.

      Corrections

        Correction 1, by Jo Marsh on 2027-01-06 at 09:00:00 UTC
          Question 1: Ben Hartley, from "yes" to "no"
          Reason: Wrong button

        Correction 2, by Jo Marsh on 2027-01-06 at 09:00:00 UTC
          Question 1: Ada Okafor, from "yes" to "abstain"
          Reason: Wrong button

        Question 1, as corrected
          Count: 1 yes, 1 no, 1 abstain
          Quorum: 3 of 3, with 2 needed
          Majority: 1 of 2, with 2 needed
          The result would be: LOST

      """)

    expect run_command(correct("dev\u{a0} patel", "no")) == printed("Correction 3 is recorded.\n")
    expect read_file_bytes("log") is some(longer) and longer.starts_with(file)
  })
}

// ## The minutes

test "nobody attends by a card that isn't a member's" with scenarios {
  with_five([sit(1, 99)], () => {
    expect run_command(plain_minutes) == printed("""
      Eastmere, meeting of 2027-01-05

      Did not attend (5): Ada Okafor; Ben Hartley; Carmen Ruiz; Dev Patel; Lin, Grace

      No file of corrections was given.

      """)
  })
}

test "questions come as they were decided, each with the amendments that had carried"
    with scenarios {
  moved = [
    motion(9, "Buy a van"),
    motion(1, "Paint the hall"),
    amendment(2, 1, "In green"),
    amendment(3, 2, "Dark green"),
    amendment(4, 1, "By May"),
    amendment(5, 1, "Twice"),
    amendment(6, 1, "And the gate"),
    amendment(7, 9, "Secondhand"),
    motion(8, "Sell the mower"),
  ]
  ayes: List<Button> = [:yes, :yes, :yes]
  voting = vote(4, [:yes, :yes])
    + vote(3, ayes)
    + vote(5, [:yes, :no, :no])
    + vote(2, [:yes, :yes, :no])
    + [open(1), abandon(1)]
    + vote(1, ayes)
    + vote(6, ayes)
    + vote(7, ayes)
    + vote(1, [])
    + [open(8), press(1, :yes), press(2, :yes), press(3, :yes), abandon(8)]
  with_five(three_seated + moved + voting, () => {
    write_file("log", "")
    expect run_command(corrected_minutes) == printed("""
      Eastmere, meeting of 2027-01-05

      Attended (3): Ada Okafor; Ben Hartley; Carmen Ruiz
      Did not attend (2): Dev Patel; Lin, Grace

      Question 4: By May
        Amendment to question 1 (ordinary), needing more than 1/2 of the votes cast
        Result: CARRIED (vote 1 of 1, closed at 19:02:30)
        For (2): Ada Okafor; Ben Hartley
        Not voting (1): Carmen Ruiz
        Absent (2): Dev Patel; Lin, Grace
        Quorum: 3 of 5, with 3 needed
        Majority: 2 of 2, with 2 needed

      Question 3: Dark green
        Amendment to question 2 (ordinary), needing more than 1/2 of the votes cast
        Result: CARRIED (vote 1 of 1, closed at 19:03:20)
        For (3): Ada Okafor; Ben Hartley; Carmen Ruiz
        Absent (2): Dev Patel; Lin, Grace
        Quorum: 3 of 5, with 3 needed
        Majority: 3 of 3, with 2 needed

      Question 5: Twice
        Amendment to question 1 (ordinary), needing more than 1/2 of the votes cast
        Result: LOST (vote 1 of 1, closed at 19:04:10)
        For (1): Ada Okafor
        Against (2): Ben Hartley; Carmen Ruiz
        Absent (2): Dev Patel; Lin, Grace
        Quorum: 3 of 5, with 3 needed
        Majority: 1 of 3, with 2 needed

      Question 2: In green
        Amendment to question 1 (ordinary), needing more than 1/2 of the votes cast
        Amended by question 3: Dark green
        Result: CARRIED (vote 1 of 1, closed at 19:05:00)
        For (2): Ada Okafor; Ben Hartley
        Against (1): Carmen Ruiz
        Absent (2): Dev Patel; Lin, Grace
        Quorum: 3 of 5, with 3 needed
        Majority: 2 of 3, with 2 needed

      Question 1: Paint the hall
        Motion (ordinary), needing more than 1/2 of the votes cast
        Amended by question 4: By May
        Amended by question 2: In green
          Question 2 was itself amended by question 3
        Result: CARRIED (vote 2 of 3, closed at 19:06:10)
        For (3): Ada Okafor; Ben Hartley; Carmen Ruiz
        Absent (2): Dev Patel; Lin, Grace
        Quorum: 3 of 5, with 3 needed
        Majority: 3 of 3, with 2 needed

      Question 6: And the gate
        Amendment to question 1 (ordinary), needing more than 1/2 of the votes cast
        Result: CARRIED (vote 1 of 1, closed at 19:07:00)
        For (3): Ada Okafor; Ben Hartley; Carmen Ruiz
        Absent (2): Dev Patel; Lin, Grace
        Quorum: 3 of 5, with 3 needed
        Majority: 3 of 3, with 2 needed

      Question 7: Secondhand
        Amendment to question 9 (ordinary), needing more than 1/2 of the votes cast
        Result: CARRIED (vote 1 of 1, closed at 19:07:50)
        For (3): Ada Okafor; Ben Hartley; Carmen Ruiz
        Absent (2): Dev Patel; Lin, Grace
        Quorum: 3 of 5, with 3 needed
        Majority: 3 of 3, with 2 needed

      Question 9: Buy a van
        Motion (ordinary), needing more than 1/2 of the votes cast
        Amended by question 7: Secondhand
        Result: NOT DECIDED, as no vote was completed

      Question 8: Sell the mower
        Motion (ordinary), needing more than 1/2 of the votes cast
        Result: NOT DECIDED, as no vote was completed

      """)
  })
}

test "minutes give only the deciding votes, and who joined between them" with scenarios {
  events = three_seated
    + [sit(5, 5), depot, declare(2, 1), five_years]
    + [open(2), press(1, :yes), press(2, :yes), press(3, :yes), press(5, :abstain), close(2)]
    + [open(1), press(1, :yes), press(3, :no), press(5, :no), close(1), sit(4, 4)]
    + [open(1), press(1, :yes), press(3, :yes), press(4, :yes), press(5, :no), close(1)]
  with_five(events, () => {
    expect run_command(plain_minutes) == printed("""
      Eastmere, meeting of 2027-01-05

      Attended (5): Ada Okafor; Ben Hartley; Carmen Ruiz; Dev Patel; Lin, Grace

      Question 2: Limit it to five years
        Amendment to question 1 (ordinary), needing more than 1/2 of the votes cast
        Result: CARRIED (vote 1 of 1, closed at 19:02:00)
        For (2): Ada Okafor; Carmen Ruiz
        Abstained (1): Lin, Grace
        Recused (1): Ben Hartley
        Absent (1): Dev Patel
        Quorum: 3 of 5, with 3 needed
        Majority: 2 of 2, with 2 needed

      Dev Patel joined at 19:03:00

      Question 1: Lease the depot
        Motion (ordinary), needing more than 1/2 of the votes cast
        Amended by question 2: Limit it to five years
        Result: CARRIED (vote 2 of 2, closed at 19:04:00)
        For (3): Ada Okafor; Carmen Ruiz; Dev Patel
        Against (1): Lin, Grace
        Recused (1): Ben Hartley
        Quorum: 4 of 5, with 3 needed
        Majority: 3 of 4, with 3 needed

      No file of corrections was given.

      """)
  })
}

test "minutes say who came or went between decisions, but not who only moved or stepped out"
    with scenarios {
  events = three_seated
    + [sit(4, 4), bridge, motion(2, "Mend the fence"), motion(3, "Plant oaks")]
    + vote(1, [:yes, :yes, :yes, :no])
    + [leave(4), sit(4, 4), leave(3), sit(3, 3), sit(7, 1), leave(1), leave(4), sit(2, 5)]
    + [open(2), press(7, :yes), press(2, :yes), press(3, :no), leave(3), close(2)]
    + [declare(1, 2), declare(2, 3), sit(2, 99), sit(3, 3), sit(6, 3)]
    + [open(3), press(7, :yes), press(2, :yes), close(3), leave(7)]
  with_five(events, () => {
    expect run_command(plain_minutes) == printed("""
      Eastmere, meeting of 2027-01-05

      Attended (5): Ada Okafor; Ben Hartley; Carmen Ruiz; Dev Patel; Lin, Grace

      Question 1: Repair the bridge
        Motion (ordinary), needing more than 1/2 of the votes cast
        Result: CARRIED (vote 1 of 1, closed at 19:02:00)
        For (3): Ada Okafor; Ben Hartley; Carmen Ruiz
        Against (1): Dev Patel
        Absent (1): Lin, Grace
        Quorum: 4 of 5, with 3 needed
        Majority: 3 of 4, with 3 needed

      Dev Patel left at 19:03:10
      Ben Hartley left at 19:03:20
      Lin, Grace joined at 19:03:20
      Carmen Ruiz left at 19:04:10

      Question 2: Mend the fence
        Motion (ordinary), needing more than 1/2 of the votes cast
        Result: CARRIED (vote 1 of 1, closed at 19:04:20)
        For (2): Ada Okafor; Lin, Grace
        Against (1): Carmen Ruiz
        Absent (2): Ben Hartley; Dev Patel
        Quorum: 3 of 5, with 3 needed
        Majority: 2 of 3, with 2 needed
        Ada Okafor declared a conflict only after this vote closed
        Carmen Ruiz is counted, but was in no seat when this vote closed

      Lin, Grace left at 19:04:50
      Carmen Ruiz joined at 19:05:00

      Question 3: Plant oaks
        Motion (ordinary), needing more than 1/2 of the votes cast
        Result: NOT DECIDED, as there was no quorum (vote 1 of 1, closed at 19:05:50)
        For (1): Ada Okafor
        Not voting (1): Carmen Ruiz
        Recused and absent (1): Ben Hartley
        Absent (2): Dev Patel; Lin, Grace
        Quorum: 2 of 5, with 3 needed
        Majority: 1 of 1, with 1 needed
        Not counted: a press from seat 2, with no identified member

      No file of corrections was given.

      """)
  })
}

test "each correction goes under its question, with the roll call that it would give"
    with scenarios {
  events = three_seated
    + [sit(4, 4), sit(5, 5), depot, five_years]
    + vote(2, [:yes, :yes, :yes, :no, :no])
    + [leave(5)]
    + vote(1, [:yes, :yes, :yes, :no])
  with_five(events, () => {
    save_corrections([
      saved_line("Lin, Grace", "abstain", "Her card slipped out"),
      saved_line("Carmen Ruiz", "no", question: 2),
      saved_line("Lin, Grace", "no", "Checked the tape", clerk: "Sam Reed"),
    ])
    expect run_command(corrected_minutes) == printed("""
      Eastmere, meeting of 2027-01-05

      Attended (5): Ada Okafor; Ben Hartley; Carmen Ruiz; Dev Patel; Lin, Grace

      Question 2: Limit it to five years
        Amendment to question 1 (ordinary), needing more than 1/2 of the votes cast
        Result: CARRIED (vote 1 of 1, closed at 19:02:10)
        For (3): Ada Okafor; Ben Hartley; Carmen Ruiz
        Against (2): Dev Patel; Lin, Grace
        Quorum: 5 of 5, with 3 needed
        Majority: 3 of 5, with 3 needed
        Correction 2, by Jo Marsh on 2027-01-06 at 09:00:00 UTC
          Question 2: Carmen Ruiz, from "yes" to "no"
          Reason: Wrong button
        As corrected, the result would be DIFFERENT: LOST
          For (2): Ada Okafor; Ben Hartley
          Against (3): Carmen Ruiz; Dev Patel; Lin, Grace
          Quorum: 5 of 5, with 3 needed
          Majority: 2 of 5, with 3 needed

      Lin, Grace left at 19:02:20

      Question 1: Lease the depot
        Motion (ordinary), needing more than 1/2 of the votes cast
        Amended by question 2: Limit it to five years
        Result: CARRIED (vote 1 of 1, closed at 19:03:20)
        For (3): Ada Okafor; Ben Hartley; Carmen Ruiz
        Against (1): Dev Patel
        Absent (1): Lin, Grace
        Quorum: 4 of 5, with 3 needed
        Majority: 3 of 4, with 3 needed
        Correction 1, by Jo Marsh on 2027-01-06 at 09:00:00 UTC
          Question 1: Lin, Grace, from "absent" to "abstain"
          Reason: Her card slipped out
        Correction 3, by Sam Reed on 2027-01-06 at 09:00:00 UTC
          Question 1: Lin, Grace, from "abstain" to "no"
          Reason: Checked the tape
        As corrected, the result would be the same: CARRIED
          For (3): Ada Okafor; Ben Hartley; Carmen Ruiz
          Against (2): Dev Patel; Lin, Grace
          Quorum: 5 of 5, with 3 needed
          Majority: 3 of 5, with 3 needed
        As corrected, the result of amendment 2 would be DIFFERENT: LOST

      """)
  })
}

// ## One question's minute

fn with_four_questions(scene: fn()) {
  events = three_seated
    + [sit(4, 4), sit(5, 5), depot, declare(2, 1), five_years]
    + [open(2), press(1, :yes), press(3, :yes), press(4, :yes), press(5, :no), close(2), leave(5)]
    + [open(1), press(1, :yes), press(3, :yes), press(4, :no), close(1), sit(5, 5)]
    + [motion(12, "Plant oaks")]
    + vote(12, [:no, :no, :yes, :abstain, :no])
    + [motion(0, "Buy a van"), open(0), press(1, :yes), press(2, :yes), abandon(0)]
  with_five(events, () => {
    save_corrections([
      saved_line("Lin, Grace", "abstain", "Her card slipped out"),
      saved_line("Dev Patel", "abstain", question: 2),
      saved_line("Lin, Grace", "no", "Checked the tape", clerk: "Sam Reed"),
    ])
    scene()
  })
}

test "a question's minute is just its block, and says if no corrections were given" with scenarios {
  with_four_questions(() => {
    expect run_command("{plain_minutes} --question 1") == printed("""
      Question 1: Lease the depot
        Motion (ordinary), needing more than 1/2 of the votes cast
        Amended by question 2: Limit it to five years
        Result: CARRIED (vote 1 of 1, closed at 19:03:10)
        For (2): Ada Okafor; Carmen Ruiz
        Against (1): Dev Patel
        Recused (1): Ben Hartley
        Absent (1): Lin, Grace
        Quorum: 3 of 5, with 3 needed
        Majority: 2 of 3, with 2 needed

      No file of corrections was given.

      """)

    expect run_command("{plain_minutes} --question 0") == printed("""
      Question 0: Buy a van
        Motion (ordinary), needing more than 1/2 of the votes cast
        Result: NOT DECIDED, as no vote was completed

      No file of corrections was given.

      """)
  })
}

test "a question's minute has its own corrections, with the numbers that they have in the minutes"
    with scenarios {
  with_four_questions(() => {
    expect run_command("{corrected_minutes} --question 1") == printed("""
      Question 1: Lease the depot
        Motion (ordinary), needing more than 1/2 of the votes cast
        Amended by question 2: Limit it to five years
        Result: CARRIED (vote 1 of 1, closed at 19:03:10)
        For (2): Ada Okafor; Carmen Ruiz
        Against (1): Dev Patel
        Recused (1): Ben Hartley
        Absent (1): Lin, Grace
        Quorum: 3 of 5, with 3 needed
        Majority: 2 of 3, with 2 needed
        Correction 1, by Jo Marsh on 2027-01-06 at 09:00:00 UTC
          Question 1: Lin, Grace, from "absent" to "abstain"
          Reason: Her card slipped out
        Correction 3, by Sam Reed on 2027-01-06 at 09:00:00 UTC
          Question 1: Lin, Grace, from "abstain" to "no"
          Reason: Checked the tape
        As corrected, the result would be DIFFERENT: LOST
          For (2): Ada Okafor; Carmen Ruiz
          Against (2): Dev Patel; Lin, Grace
          Recused (1): Ben Hartley
          Quorum: 4 of 5, with 3 needed
          Majority: 2 of 4, with 3 needed

      """)

    expect run_command("{corrected_minutes} --question 2") == printed("""
      Question 2: Limit it to five years
        Amendment to question 1 (ordinary), needing more than 1/2 of the votes cast
        Result: CARRIED (vote 1 of 1, closed at 19:02:10)
        For (3): Ada Okafor; Carmen Ruiz; Dev Patel
        Against (1): Lin, Grace
        Recused (1): Ben Hartley
        Quorum: 4 of 5, with 3 needed
        Majority: 3 of 4, with 3 needed
        Correction 2, by Jo Marsh on 2027-01-06 at 09:00:00 UTC
          Question 2: Dev Patel, from "yes" to "abstain"
          Reason: Wrong button
        As corrected, the result would be the same: CARRIED
          For (2): Ada Okafor; Carmen Ruiz
          Against (1): Lin, Grace
          Abstained (1): Dev Patel
          Recused (1): Ben Hartley
          Quorum: 4 of 5, with 3 needed
          Majority: 2 of 3, with 2 needed

      """)

    expect run_command("{corrected_minutes} --question 12") == printed("""
      Question 12: Plant oaks
        Motion (ordinary), needing more than 1/2 of the votes cast
        Result: LOST (vote 1 of 1, closed at 19:04:40)
        For (1): Carmen Ruiz
        Against (3): Ada Okafor; Ben Hartley; Lin, Grace
        Abstained (1): Dev Patel
        Quorum: 5 of 5, with 3 needed
        Majority: 1 of 4, with 3 needed

      """)
  })
}

test "a question that wasn't moved has no minute, even if a conflict names it" with scenarios {
  with_five([sit(1, 1), bridge, declare(1, 47)], () => {
    expect run_command("{plain_minutes} --question 47")
      == failed(1, "meeting: the records have no question 47")
  })
}

test "minutes takes one --question, and report takes none" with scenarios {
  with_four_questions(() => {
    expect run_command("{plain_minutes} --question 1 --question 2") == given_twice("--question")
    expect run_command("{plain_minutes} --question 1 --question 1") == given_twice("--question")
    for command in [plain_report, "records meeting"] {
      expect run_command("{command} --question 1")
        == failed(2, "unknown option --question (see --help)")
    }
  })
}

test "a question's number is written as it is for correct" with scenarios {
  with_four_questions(() => {
    correction = correct("Ada Okafor", "no")
    for number in ["-1", "65536", "one", "1.0", "1,2", "0x1", "''", "' 1'"] {
      answer = run_command("{plain_minutes} --question {number}")
      expect answer.exit_code == 2 and answer.stdout.is_empty()
      expect answer == run_command(correction.replace("--question 1", "--question {number}"))
    }

    for number in ["01", "+1"] {
      expect run_command("{plain_minutes} --question {number}")
        == run_command("{plain_minutes} --question 1")
      expect run_command(correction.replace("--question 1", "--question {number}")).exit_code == 0
    }
  })
}

// ## What a minute has to say, since it's read without the report

test "a minute shows each seat whose press was lost in the deciding vote" with scenarios {
  events = three_seated
    + [sit(5, 5), sit(4, 44), depot]
    + [open(1), press(1, :yes), press(8, :no), close(1), press(7, :yes)]
    + [open(1), press(1, :yes), press(2, :no), press(3, :no), press(5, :yes)]
    + [press(10, :no), press(4, :no), press(4, :yes), leave(5), close(1)]
  with_five(events, () => {
    write_file("log", saved_line("Dev Patel", "yes", "He had a new card"))
    expect run_command("{corrected_minutes} --question 1") == printed("""
      Question 1: Lease the depot
        Motion (ordinary), needing more than 1/2 of the votes cast
        Result: LOST (vote 2 of 2, closed at 19:03:20)
        For (2): Ada Okafor; Lin, Grace
        Against (2): Ben Hartley; Carmen Ruiz
        Absent (1): Dev Patel
        Quorum: 4 of 5, with 3 needed
        Majority: 2 of 4, with 3 needed
        Lin, Grace is counted, but was in no seat when this vote closed
        Not counted: a press from seat 4, with no identified member
        Not counted: a press from seat 10, with no identified member
        Correction 1, by Jo Marsh on 2027-01-06 at 09:00:00 UTC
          Question 1: Dev Patel, from "absent" to "yes"
          Reason: He had a new card
        As corrected, the result would be DIFFERENT: CARRIED
          For (3): Ada Okafor; Dev Patel; Lin, Grace
          Against (2): Ben Hartley; Carmen Ruiz
          Quorum: 5 of 5, with 3 needed
          Majority: 3 of 5, with 3 needed

      """)
  })
}

// Ben Hartley's conflict was meant for question 1. Carmen Ruiz's comes before its question.
const mistaken_conflicts: List<Event> = three_seated
  + [sit(4, 4), sit(5, 5), depot, declare(2, 11), declare(22, 1), declare(3, 5)]
  + vote(1, [:yes, :yes, :yes, :no, :no])
  + [motion(5, "Plant oaks"), open(5)]
  + [press(1, :yes), press(2, :yes), press(4, :yes), press(5, :no), close(5)]

test "the report and the full minutes show each conflict that had no effect" with scenarios {
  with_five(mistaken_conflicts, () => {
    expect run_command(plain_report).stdout.ends_with("""
      Notes
        19:01:00  Not applied: a conflict on question 11 for Ben Hartley, as these records have no such question (record 7)
        19:01:10  Not applied: a conflict on question 1 for card 22, which belongs to no member (record 8)
        19:01:20  Carmen Ruiz declared a conflict on question 5 (record 9)

      No file of corrections was given.

      """)

    expect run_command(plain_minutes) == printed("""
      Eastmere, meeting of 2027-01-05

      Attended (5): Ada Okafor; Ben Hartley; Carmen Ruiz; Dev Patel; Lin, Grace

      19:01:00  Not applied: a conflict on question 11 for Ben Hartley, as these records have no such question (record 7)
      19:01:10  Not applied: a conflict on question 1 for card 22, which belongs to no member (record 8)

      Question 1: Lease the depot
        Motion (ordinary), needing more than 1/2 of the votes cast
        Result: CARRIED (vote 1 of 1, closed at 19:02:30)
        For (3): Ada Okafor; Ben Hartley; Carmen Ruiz
        Against (2): Dev Patel; Lin, Grace
        Quorum: 5 of 5, with 3 needed
        Majority: 3 of 5, with 3 needed

      Question 5: Plant oaks
        Motion (ordinary), needing more than 1/2 of the votes cast
        Result: CARRIED (vote 1 of 1, closed at 19:03:40)
        For (3): Ada Okafor; Ben Hartley; Dev Patel
        Against (1): Lin, Grace
        Recused (1): Carmen Ruiz
        Quorum: 4 of 5, with 3 needed
        Majority: 3 of 4, with 3 needed

      No file of corrections was given.

      """)

    expect not run_command("{plain_minutes} --question 1").stdout.contains("Not applied")
  })
}

test "a conflict isn't applied if its question was only moved after the damage" with scenarios {
  with_five([], () => {
    write_file("meeting", console_file(mistaken_conflicts[..16]))
    note = "19:01:20  Not applied: a conflict on question 5 for Carmen Ruiz, "
      + "as these records have no such question (record 9)\n"
    expect run_command("{plain_report} --salvage").stdout.contains("\n  {note}")
    expect run_command("{plain_minutes} --salvage").stdout.contains("\n{note}")
  })
}

// A vote in which the first members, this many of the five, press yes, and the others no.
fn divided(question: u16, ayes: Int) -> List<Event> {
  vote(question, List.filled_by(5, at => if at < ayes { Button.yes } else { Button.no }))
}

test "a minute says that an amendment was itself amended, and goes no deeper" with scenarios {
  events = five_seated
    + [depot, five_years, amendment(3, 2, "Replace five with fifty")]
    + [amendment(4, 3, "Replace fifty with forty")]
    + divided(4, 3)
    + divided(3, 3)
    + [amendment(5, 2, "Add a break clause")]
    + divided(5, 1)
    + divided(2, 3)
    + divided(1, 4)
  with_five(events, () => {
    expect run_command("{plain_minutes} --question 1") == printed("""
      Question 1: Lease the depot
        Motion (ordinary), needing more than 1/2 of the votes cast
        Amended by question 2: Limit it to five years
          Question 2 was itself amended by question 3
        Result: CARRIED (vote 1 of 1, closed at 19:07:20)
        For (4): Ada Okafor; Ben Hartley; Carmen Ruiz; Dev Patel
        Against (1): Lin, Grace
        Quorum: 5 of 5, with 3 needed
        Majority: 4 of 5, with 3 needed

      No file of corrections was given.

      """)
  })
}

test "a minute lists the amendments that stood when it was decided, and how they ended"
    with scenarios {
  events = five_seated
    + [depot, five_years]
    + divided(2, 3)
    + [amendment(3, 1, "Double the rent")]
    + divided(3, 4)
    + [amendment(4, 1, "Keep the slipway")]
    + divided(4, 1)
    + [amendment(5, 1, "Review it yearly")]
    + divided(5, 5)
    + divided(1, 4)
    + divided(3, 2)
    + divided(2, 3)
    + divided(4, 4)
    + vote(5, [])
  with_five(events, () => {
    expect run_command("{plain_minutes} --question 1") == printed("""
      Question 1: Lease the depot
        Motion (ordinary), needing more than 1/2 of the votes cast
        Amended by question 5: Review it yearly
        Amended by question 3: Double the rent
          Question 3 was taken again later: LOST
        Amended by question 2: Limit it to five years
          Question 2 was taken again later: CARRIED
        Result: CARRIED (vote 1 of 1, closed at 19:07:20)
        For (4): Ada Okafor; Ben Hartley; Carmen Ruiz; Dev Patel
        Against (1): Lin, Grace
        Quorum: 5 of 5, with 3 needed
        Majority: 4 of 5, with 3 needed

      No file of corrections was given.

      """)
  })
}

test "an amendment's final result follows its own amendments, even without a quorum"
    with scenarios {
  events = five_seated
    + [depot, five_years, amendment(3, 2)]
    + divided(3, 3)
    + divided(2, 3)
    + divided(1, 3)
    + [leave(3), leave(4), leave(5)]
    + vote(2, [:yes])
  with_five(events, () => {
    expect run_command("{plain_minutes} --question 1").stdout.lines()[2..6] == [
      "  Amended by question 2: Limit it to five years",
      "    Question 2 was itself amended by question 3",
      "    Question 2 was taken again later: NOT DECIDED, as there was no quorum",
      "  Result: CARRIED (vote 1 of 1, closed at 19:04:40)",
    ]
  })
}

// The corrections would make amendment 2 LOST and amendment 3 CARRIED, and leave amendment 4.
fn with_corrected_amendments(ending: [Event], scene: fn()) {
  events = five_seated
    + [depot, five_years]
    + divided(2, 3)
    + [amendment(3, 1, "Double the rent")]
    + divided(3, 2)
    + [amendment(4, 1, "Keep the slipway")]
    + divided(4, 5)
  with_five(events + ending, () => {
    save_corrections([
      saved_line("Lin, Grace", "yes", question: 3),
      saved_line("Ada Okafor", "no", question: 2),
      saved_line("Dev Patel", "no", question: 4),
    ])
    scene()
  })
}

test "a minute ends with each amendment whose result would differ as corrected" with scenarios {
  with_corrected_amendments(divided(1, 4), () => {
    saved = read_file_bytes("log") else panic("there are corrections")
    write_file("log", concat([saved, saved_line("Lin, Grace", "abstain", "Told the chair")]))
    expect run_command("{corrected_minutes} --question 1") == printed("""
      Question 1: Lease the depot
        Motion (ordinary), needing more than 1/2 of the votes cast
        Amended by question 2: Limit it to five years
        Amended by question 4: Keep the slipway
        Result: CARRIED (vote 1 of 1, closed at 19:06:00)
        For (4): Ada Okafor; Ben Hartley; Carmen Ruiz; Dev Patel
        Against (1): Lin, Grace
        Quorum: 5 of 5, with 3 needed
        Majority: 4 of 5, with 3 needed
        Correction 4, by Jo Marsh on 2027-01-06 at 09:00:00 UTC
          Question 1: Lin, Grace, from "no" to "abstain"
          Reason: Told the chair
        As corrected, the result would be the same: CARRIED
          For (4): Ada Okafor; Ben Hartley; Carmen Ruiz; Dev Patel
          Abstained (1): Lin, Grace
          Quorum: 5 of 5, with 3 needed
          Majority: 4 of 4, with 3 needed
        As corrected, the result of amendment 2 would be DIFFERENT: LOST
        As corrected, the result of amendment 3 would be DIFFERENT: CARRIED

      """)
  })
}

test "a question with no completed vote also names its corrected amendments" with scenarios {
  with_corrected_amendments([], () => {
    expect run_command("{corrected_minutes} --question 1") == printed("""
      Question 1: Lease the depot
        Motion (ordinary), needing more than 1/2 of the votes cast
        Amended by question 2: Limit it to five years
        Amended by question 4: Keep the slipway
        Result: NOT DECIDED, as no vote was completed
        As corrected, the result of amendment 2 would be DIFFERENT: LOST
        As corrected, the result of amendment 3 would be DIFFERENT: CARRIED

      """)
  })
}

test "what an amendment was itself amended by follows its own block, and so its final vote"
    with scenarios {
  adopted = five_seated
    + [depot, five_years, amendment(3, 2)]
    + divided(3, 3)
    + divided(2, 3)
    + divided(1, 3)
  with_five(adopted + divided(3, 0) + divided(2, 3), () => {
    expect not run_command("{plain_minutes} --question 2").stdout.contains("Amended by")
    expect run_command("{plain_minutes} --question 1").stdout.lines()[2..4] == [
      "  Amended by question 2: Limit it to five years",
      "    Question 2 was taken again later: CARRIED",
    ]
  })
}
