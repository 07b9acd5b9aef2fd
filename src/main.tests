// These tests run the real main on a simulated machine.
import server/scenarios { read_file_bytes, run_command, write_file }
import ./end_to_end/helpers {
  bridge, correct, corrected_minutes, corrected_report, depot, example_meeting, failed, five_years,
  given_twice, plain_minutes, plain_report, printed, save_corrections, saved_line, three_seated,
  vote, with_five,
}
import ./fixtures { abandon, close, declare, example_rules, leave, motion, open, press, sit }

// Runs a scene on a machine that has the example's files, named "meeting" and "rules".
pub fn with_tool(scene: fn()) {
  scenarios.run(
    main,
    autostart: false,
    files: [("meeting", example_meeting), ("rules", example_rules)],
    scene,
  )
}

test "a second member isn't corrected in place of the first" with scenarios {
  with_tool(() => {
    expect run_command(correct("Dev Patel", "no") + " --member 'Ada Okafor'")
      == given_twice("--member")
    expect read_file_bytes("log") is none
  })
}

test "a second file of corrections doesn't hide the first" with scenarios {
  with_tool(() => {
    expect run_command(correct("Dev Patel", "no")).exit_code == 0
    write_file("empty", "")
    expect run_command("{corrected_report} --corrections empty") == given_twice("--corrections")
  })
}

// ## The minutes

test "nobody attends by a card that isn't a member's" with scenarios {
  with_five([sit(1, 99)], () => {
    expect run_command(plain_minutes) == printed("""
      Eastmere, meeting of 2027-01-05

      Did not attend (5): Ada Okafor; Ben Hartley; Carmen Ruiz; Dev Patel; Lin, Grace

      No file of corrections was given.

      """)
  })
}

test "minutes give only the deciding votes, and who joined between them" with scenarios {
  events = three_seated
    + [sit(5, 5), depot, declare(2, 1), five_years]
    + [open(2), press(1, :yes), press(2, :yes), press(3, :yes), press(5, :abstain), close(2)]
    + [open(1), press(1, :yes), press(3, :no), press(5, :no), close(1), sit(4, 4)]
    + [open(1), press(1, :yes), press(3, :yes), press(4, :yes), press(5, :no), close(1)]
  with_five(events, () => {
    expect run_command(plain_minutes) == printed("""
      Eastmere, meeting of 2027-01-05

      Attended (5): Ada Okafor; Ben Hartley; Carmen Ruiz; Dev Patel; Lin, Grace

      Question 2: Limit it to five years
        Amendment to question 1 (ordinary), needing more than 1/2 of the votes cast
        Result: CARRIED (vote 1 of 1, closed at 19:02:00)
        For (2): Ada Okafor; Carmen Ruiz
        Abstained (1): Lin, Grace
        Recused (1): Ben Hartley
        Absent (1): Dev Patel
        Quorum: 3 of 5, with 3 needed
        Majority: 2 of 2, with 2 needed

      Dev Patel joined at 19:03:00

      Question 1: Lease the depot
        Motion (ordinary), needing more than 1/2 of the votes cast
        Amended by question 2: Limit it to five years
        Result: CARRIED (vote 2 of 2, closed at 19:04:00)
        For (3): Ada Okafor; Carmen Ruiz; Dev Patel
        Against (1): Lin, Grace
        Recused (1): Ben Hartley
        Quorum: 4 of 5, with 3 needed
        Majority: 3 of 4, with 3 needed

      No file of corrections was given.

      """)
  })
}

test "minutes say who came or went between decisions, but not who only moved or stepped out"
    with scenarios {
  events = three_seated
    + [sit(4, 4), bridge, motion(2, "Mend the fence"), motion(3, "Plant oaks")]
    + vote(1, [:yes, :yes, :yes, :no])
    + [leave(4), sit(4, 4), leave(3), sit(3, 3), sit(7, 1), leave(1), leave(4), sit(2, 5)]
    + [open(2), press(7, :yes), press(2, :yes), press(3, :no), leave(3), close(2)]
    + [declare(1, 2), declare(2, 3), sit(2, 99), sit(3, 3), sit(6, 3)]
    + [open(3), press(7, :yes), press(2, :yes), close(3), leave(7)]
  with_five(events, () => {
    expect run_command(plain_minutes) == printed("""
      Eastmere, meeting of 2027-01-05

      Attended (5): Ada Okafor; Ben Hartley; Carmen Ruiz; Dev Patel; Lin, Grace

      Question 1: Repair the bridge
        Motion (ordinary), needing more than 1/2 of the votes cast
        Result: CARRIED (vote 1 of 1, closed at 19:02:00)
        For (3): Ada Okafor; Ben Hartley; Carmen Ruiz
        Against (1): Dev Patel
        Absent (1): Lin, Grace
        Quorum: 4 of 5, with 3 needed
        Majority: 3 of 4, with 3 needed

      Dev Patel left at 19:03:10
      Ben Hartley left at 19:03:20
      Lin, Grace joined at 19:03:20
      Carmen Ruiz left at 19:04:10

      Question 2: Mend the fence
        Motion (ordinary), needing more than 1/2 of the votes cast
        Result: CARRIED (vote 1 of 1, closed at 19:04:20)
        For (2): Ada Okafor; Lin, Grace
        Against (1): Carmen Ruiz
        Absent (2): Ben Hartley; Dev Patel
        Quorum: 3 of 5, with 3 needed
        Majority: 2 of 3, with 2 needed
        Ada Okafor declared a conflict only after this vote closed
        Carmen Ruiz is counted, but was in no seat when this vote closed

      Lin, Grace left at 19:04:50
      Carmen Ruiz joined at 19:05:00

      Question 3: Plant oaks
        Motion (ordinary), needing more than 1/2 of the votes cast
        Result: NOT DECIDED, as there was no quorum (vote 1 of 1, closed at 19:05:50)
        For (1): Ada Okafor
        Not voting (1): Carmen Ruiz
        Recused and absent (1): Ben Hartley
        Absent (2): Dev Patel; Lin, Grace
        Quorum: 2 of 5, with 3 needed
        Majority: 1 of 1, with 1 needed
        Not counted: a press from seat 2, with no identified member

      No file of corrections was given.

      """)
  })
}

// ## One question's minute

fn with_four_questions(scene: fn()) {
  events = three_seated
    + [sit(4, 4), sit(5, 5), depot, declare(2, 1), five_years]
    + [open(2), press(1, :yes), press(3, :yes), press(4, :yes), press(5, :no), close(2), leave(5)]
    + [open(1), press(1, :yes), press(3, :yes), press(4, :no), close(1), sit(5, 5)]
    + [motion(12, "Plant oaks")]
    + vote(12, [:no, :no, :yes, :abstain, :no])
    + [motion(0, "Buy a van"), open(0), press(1, :yes), press(2, :yes), abandon(0)]
  with_five(events, () => {
    save_corrections([
      saved_line("Lin, Grace", "abstain", "Her card slipped out"),
      saved_line("Dev Patel", "abstain", question: 2),
      saved_line("Lin, Grace", "no", "Checked the tape", clerk: "Sam Reed"),
    ])
    scene()
  })
}

test "a question's minute is just its block, and says if no corrections were given" with scenarios {
  with_four_questions(() => {
    expect run_command("{plain_minutes} --question 1") == printed("""
      Question 1: Lease the depot
        Motion (ordinary), needing more than 1/2 of the votes cast
        Amended by question 2: Limit it to five years
        Result: CARRIED (vote 1 of 1, closed at 19:03:10)
        For (2): Ada Okafor; Carmen Ruiz
        Against (1): Dev Patel
        Recused (1): Ben Hartley
        Absent (1): Lin, Grace
        Quorum: 3 of 5, with 3 needed
        Majority: 2 of 3, with 2 needed

      No file of corrections was given.

      """)

    expect run_command("{plain_minutes} --question 0") == printed("""
      Question 0: Buy a van
        Motion (ordinary), needing more than 1/2 of the votes cast
        Result: NOT DECIDED, as no vote was completed

      No file of corrections was given.

      """)
  })
}

test "a question's minute has its own corrections, with the numbers that they have in the minutes"
    with scenarios {
  with_four_questions(() => {
    expect run_command("{corrected_minutes} --question 1") == printed("""
      Question 1: Lease the depot
        Motion (ordinary), needing more than 1/2 of the votes cast
        Amended by question 2: Limit it to five years
        Result: CARRIED (vote 1 of 1, closed at 19:03:10)
        For (2): Ada Okafor; Carmen Ruiz
        Against (1): Dev Patel
        Recused (1): Ben Hartley
        Absent (1): Lin, Grace
        Quorum: 3 of 5, with 3 needed
        Majority: 2 of 3, with 2 needed
        Correction 1, by Jo Marsh on 2027-01-06 at 09:00:00 UTC
          Question 1: Lin, Grace, from "absent" to "abstain"
          Reason: Her card slipped out
        Correction 3, by Sam Reed on 2027-01-06 at 09:00:00 UTC
          Question 1: Lin, Grace, from "abstain" to "no"
          Reason: Checked the tape
        As corrected, the result would be DIFFERENT: LOST
          For (2): Ada Okafor; Carmen Ruiz
          Against (2): Dev Patel; Lin, Grace
          Recused (1): Ben Hartley
          Quorum: 4 of 5, with 3 needed
          Majority: 2 of 4, with 3 needed

      """)

    expect run_command("{corrected_minutes} --question 2") == printed("""
      Question 2: Limit it to five years
        Amendment to question 1 (ordinary), needing more than 1/2 of the votes cast
        Result: CARRIED (vote 1 of 1, closed at 19:02:10)
        For (3): Ada Okafor; Carmen Ruiz; Dev Patel
        Against (1): Lin, Grace
        Recused (1): Ben Hartley
        Quorum: 4 of 5, with 3 needed
        Majority: 3 of 4, with 3 needed
        Correction 2, by Jo Marsh on 2027-01-06 at 09:00:00 UTC
          Question 2: Dev Patel, from "yes" to "abstain"
          Reason: Wrong button
        As corrected, the result would be the same: CARRIED
          For (2): Ada Okafor; Carmen Ruiz
          Against (1): Lin, Grace
          Abstained (1): Dev Patel
          Recused (1): Ben Hartley
          Quorum: 4 of 5, with 3 needed
          Majority: 2 of 3, with 2 needed

      """)

    expect run_command("{corrected_minutes} --question 12") == printed("""
      Question 12: Plant oaks
        Motion (ordinary), needing more than 1/2 of the votes cast
        Result: LOST (vote 1 of 1, closed at 19:04:40)
        For (1): Carmen Ruiz
        Against (3): Ada Okafor; Ben Hartley; Lin, Grace
        Abstained (1): Dev Patel
        Quorum: 5 of 5, with 3 needed
        Majority: 1 of 4, with 3 needed

      """)
  })
}

test "a question that wasn't moved has no minute, even if a conflict names it" with scenarios {
  with_five([sit(1, 1), bridge, declare(1, 47)], () => {
    expect run_command("{plain_minutes} --question 47")
      == failed(1, "meeting: the records have no question 47")
  })
}

test "minutes takes one --question, and report takes none" with scenarios {
  with_four_questions(() => {
    expect run_command("{plain_minutes} --question 1 --question 2") == given_twice("--question")
    expect run_command("{plain_minutes} --question 1 --question 1") == given_twice("--question")
    for command in [plain_report, "records meeting"] {
      expect run_command("{command} --question 1")
        == failed(2, "unknown option --question (see --help)")
    }
  })
}

test "a question's number is written as it is for correct" with scenarios {
  with_four_questions(() => {
    correction = correct("Ada Okafor", "no")
    for number in ["-1", "65536", "one", "1.0", "1,2", "0x1", "''", "' 1'"] {
      answer = run_command("{plain_minutes} --question {number}")
      expect answer.exit_code == 2 and answer.stdout.is_empty()
      expect answer == run_command(correction.replace("--question 1", "--question {number}"))
    }

    for number in ["01", "+1"] {
      expect run_command("{plain_minutes} --question {number}")
        == run_command("{plain_minutes} --question 1")
      expect run_command(correction.replace("--question 1", "--question {number}")).exit_code == 0
    }
  })
}
