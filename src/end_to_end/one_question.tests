// One question's minute, from `minutes --question`.
import server/scenarios { run_command }
import ../fixtures { abandon, close, declare, leave, motion, open, press, sit }
import ./helpers {
  bridge, correct, corrected_minutes, depot, failed, five_years, given_twice, plain_minutes,
  plain_report, printed, save_corrections, saved_line, three_seated, vote, with_five,
}

fn with_four_questions(scene: fn()) {
  events = three_seated
    + [sit(4, 4), sit(5, 5), depot, declare(2, 1), five_years]
    + [open(2), press(1, :yes), press(3, :yes), press(4, :yes), press(5, :no), close(2), leave(5)]
    + [open(1), press(1, :yes), press(3, :yes), press(4, :no), close(1), sit(5, 5)]
    + [motion(12, "Plant oaks")]
    + vote(12, [:no, :no, :yes, :abstain, :no])
    + [motion(0, "Buy a van"), open(0), press(1, :yes), press(2, :yes), abandon(0)]
  with_five(events, () => {
    save_corrections([
      saved_line("Lin, Grace", "abstain", "Her card slipped out"),
      saved_line("Dev Patel", "abstain", question: 2),
      saved_line("Lin, Grace", "no", "Checked the tape", clerk: "Sam Reed"),
    ])
    scene()
  })
}

test "a question's minute is just its block, and says if no corrections were given" with scenarios {
  with_four_questions(() => {
    expect run_command("{plain_minutes} --question 1") == printed("""
      Question 1: Lease the depot
        Motion (ordinary), needing more than 1/2 of the votes cast
        Amended by question 2: Limit it to five years
        Result: CARRIED (vote 1 of 1, closed at 19:03:10)
        For (2): Ada Okafor; Carmen Ruiz
        Against (1): Dev Patel
        Recused (1): Ben Hartley
        Absent (1): Lin, Grace
        Quorum: 3 of 5, with 3 needed
        Majority: 2 of 3, with 2 needed

      No file of corrections was given.

      """)

    expect run_command("{plain_minutes} --question 0") == printed("""
      Question 0: Buy a van
        Motion (ordinary), needing more than 1/2 of the votes cast
        Result: NOT DECIDED, as no vote was completed

      No file of corrections was given.

      """)
  })
}

test "a question's minute has its own corrections, with the numbers that they have in the minutes"
    with scenarios {
  with_four_questions(() => {
    expect run_command("{corrected_minutes} --question 1") == printed("""
      Question 1: Lease the depot
        Motion (ordinary), needing more than 1/2 of the votes cast
        Amended by question 2: Limit it to five years
        Result: CARRIED (vote 1 of 1, closed at 19:03:10)
        For (2): Ada Okafor; Carmen Ruiz
        Against (1): Dev Patel
        Recused (1): Ben Hartley
        Absent (1): Lin, Grace
        Quorum: 3 of 5, with 3 needed
        Majority: 2 of 3, with 2 needed
        Correction 1, by Jo Marsh on 2027-01-06 at 09:00:00 UTC
          Question 1: Lin, Grace, from "absent" to "abstain"
          Reason: Her card slipped out
        Correction 3, by Sam Reed on 2027-01-06 at 09:00:00 UTC
          Question 1: Lin, Grace, from "abstain" to "no"
          Reason: Checked the tape
        As corrected, the result would be DIFFERENT: LOST
          For (2): Ada Okafor; Carmen Ruiz
          Against (2): Dev Patel; Lin, Grace
          Recused (1): Ben Hartley
          Quorum: 4 of 5, with 3 needed
          Majority: 2 of 4, with 3 needed

      """)

    expect run_command("{corrected_minutes} --question 2") == printed("""
      Question 2: Limit it to five years
        Amendment to question 1 (ordinary), needing more than 1/2 of the votes cast
        Result: CARRIED (vote 1 of 1, closed at 19:02:10)
        For (3): Ada Okafor; Carmen Ruiz; Dev Patel
        Against (1): Lin, Grace
        Recused (1): Ben Hartley
        Quorum: 4 of 5, with 3 needed
        Majority: 3 of 4, with 3 needed
        Correction 2, by Jo Marsh on 2027-01-06 at 09:00:00 UTC
          Question 2: Dev Patel, from "yes" to "abstain"
          Reason: Wrong button
        As corrected, the result would be the same: CARRIED
          For (2): Ada Okafor; Carmen Ruiz
          Against (1): Lin, Grace
          Abstained (1): Dev Patel
          Recused (1): Ben Hartley
          Quorum: 4 of 5, with 3 needed
          Majority: 2 of 3, with 2 needed

      """)

    expect run_command("{corrected_minutes} --question 12") == printed("""
      Question 12: Plant oaks
        Motion (ordinary), needing more than 1/2 of the votes cast
        Result: LOST (vote 1 of 1, closed at 19:04:40)
        For (1): Carmen Ruiz
        Against (3): Ada Okafor; Ben Hartley; Lin, Grace
        Abstained (1): Dev Patel
        Quorum: 5 of 5, with 3 needed
        Majority: 1 of 4, with 3 needed

      """)
  })
}

test "a question that wasn't moved has no minute, even if a conflict names it" with scenarios {
  with_five([sit(1, 1), bridge, declare(1, 47)], () => {
    expect run_command("{plain_minutes} --question 47")
      == failed(1, "meeting: the records have no question 47")
  })
}

test "minutes takes one --question, and report takes none" with scenarios {
  with_four_questions(() => {
    expect run_command("{plain_minutes} --question 1 --question 2") == given_twice("--question")
    expect run_command("{plain_minutes} --question 1 --question 1") == given_twice("--question")
    for command in [plain_report, "records meeting"] {
      expect run_command("{command} --question 1")
        == failed(2, "unknown option --question (see --help)")
    }
  })
}

test "a question's number is written as it is for correct" with scenarios {
  with_four_questions(() => {
    correction = correct("Ada Okafor", "no")
    for number in ["-1", "65536", "one", "1.0", "1,2", "0x1", "''", "' 1'"] {
      answer = run_command("{plain_minutes} --question {number}")
      expect answer.exit_code == 2 and answer.stdout.is_empty()
      expect answer == run_command(correction.replace("--question 1", "--question {number}"))
    }

    for number in ["01", "+1"] {
      expect run_command("{plain_minutes} --question {number}")
        == run_command("{plain_minutes} --question 1")
      expect run_command(correction.replace("--question 1", "--question {number}")).exit_code == 0
    }
  })
}
