// Making corrections, saving them and printing them.
import server/scenarios {
  check_all_or_nothing, check_concurrent, read_file_bytes, run_command, write_file,
}
import ../fixtures { close, console_file, example_rules, leave, motion, open, sit }
import ../main { with_tool }
import ./helpers {
  all_in_favor, bridge_heading, correct, corrected_minutes, corrected_report, depot,
  example_meeting, example_report, failed, five_seated, five_years, printed, save_corrections,
  saved_line, three_seated, unanimous, vote, with_five, with_three,
}

// ## Printing

test "corrections follow the roll calls, which stay as they were" with scenarios {
  with_tool(() => {
    expect run_command(correct("Dev Patel", "no")) == printed("Correction 1 is recorded.\n")
    expect run_command(correct("grace lin", "not-voting", "Sam"))
      == printed("Correction 2 is recorded.\n")
    expect run_command(correct("Dev Patel", "no"))
      == printed("Correction 1 was already recorded.\n")

    ending = """
      Corrections

        Correction 1, by Jo on 2027-03-01 at 09:00:00 UTC
          Question 1: Dev Patel, from "yes" to "no"
          Reason: Wrong button

        Correction 2, by Sam on 2027-03-01 at 09:00:00 UTC
          Question 1: Grace Lin, from "no" to "not voting"
          Reason: Wrong button

        Question 1, as corrected
          Count: 3 yes, 2 no, 0 abstain, 1 not voting, 1 recused
          Quorum: 6 of 7, with 4 needed
          Majority: 3 of 6, with 4 needed
          The result would be: LOST
      """
    pointer = "  A clerk has corrected this roll call. See the corrections below.\n"
    expected = example_report
      .replace("\nQuestion 2:", "{pointer}\nQuestion 2:")
      .replace("No file of corrections was given.", ending)
    expect run_command(corrected_report) == printed(expected)
    expect read_file_bytes("meeting") == example_meeting
  })
}

test "each correction goes under its question, with the roll call that it would give"
    with scenarios {
  events = three_seated
    + [sit(4, 4), sit(5, 5), depot, five_years]
    + vote(2, [:yes, :yes, :yes, :no, :no])
    + [leave(5)]
    + vote(1, [:yes, :yes, :yes, :no])
  with_five(events, () => {
    save_corrections([
      saved_line("Lin, Grace", "abstain", "Her card slipped out"),
      saved_line("Carmen Ruiz", "no", question: 2),
      saved_line("Lin, Grace", "no", "Checked the tape", clerk: "Sam Reed"),
    ])
    expect run_command(corrected_minutes) == printed("""
      Eastmere, meeting of 2027-01-05

      Attended (5): Ada Okafor; Ben Hartley; Carmen Ruiz; Dev Patel; Lin, Grace

      Question 2: Limit it to five years
        Amendment to question 1 (ordinary), needing more than 1/2 of the votes cast
        Result: CARRIED (vote 1 of 1, closed at 19:02:10)
        For (3): Ada Okafor; Ben Hartley; Carmen Ruiz
        Against (2): Dev Patel; Lin, Grace
        Quorum: 5 of 5, with 3 needed
        Majority: 3 of 5, with 3 needed
        Correction 2, by Jo Marsh on 2027-01-06 at 09:00:00 UTC
          Question 2: Carmen Ruiz, from "yes" to "no"
          Reason: Wrong button
        As corrected, the result would be DIFFERENT: LOST
          For (2): Ada Okafor; Ben Hartley
          Against (3): Carmen Ruiz; Dev Patel; Lin, Grace
          Quorum: 5 of 5, with 3 needed
          Majority: 2 of 5, with 3 needed

      Lin, Grace left at 19:02:20

      Question 1: Lease the depot
        Motion (ordinary), needing more than 1/2 of the votes cast
        Amended by question 2: Limit it to five years
        Result: CARRIED (vote 1 of 1, closed at 19:03:20)
        For (3): Ada Okafor; Ben Hartley; Carmen Ruiz
        Against (1): Dev Patel
        Absent (1): Lin, Grace
        Quorum: 4 of 5, with 3 needed
        Majority: 3 of 4, with 3 needed
        Correction 1, by Jo Marsh on 2027-01-06 at 09:00:00 UTC
          Question 1: Lin, Grace, from "absent" to "abstain"
          Reason: Her card slipped out
        Correction 3, by Sam Reed on 2027-01-06 at 09:00:00 UTC
          Question 1: Lin, Grace, from "abstain" to "no"
          Reason: Checked the tape
        As corrected, the result would be the same: CARRIED
          For (3): Ada Okafor; Ben Hartley; Carmen Ruiz
          Against (2): Dev Patel; Lin, Grace
          Quorum: 5 of 5, with 3 needed
          Majority: 3 of 5, with 3 needed
        As corrected, the result of amendment 2 would be DIFFERENT: LOST

      """)
  })
}

test "blank lines in a file of corrections are passed over, and kept" with scenarios {
  with_three(unanimous, () => {
    file = "\n{saved_line("Ben Hartley", "no")}\r\n \t\r\n{saved_line("Ada Okafor", "abstain")}\n\n"
    write_file("log", file)
    expect run_command(corrected_report) == printed("""
      {bridge_heading}

        Vote 1, closed at 19:01:20
      {all_in_favor}

        Result: CARRIED
        A clerk has corrected this roll call. See the corrections below.

      Corrections

        Correction 1, by Jo Marsh on 2027-01-06 at 09:00:00 UTC
          Question 1: Ben Hartley, from "yes" to "no"
          Reason: Wrong button

        Correction 2, by Jo Marsh on 2027-01-06 at 09:00:00 UTC
          Question 1: Ada Okafor, from "yes" to "abstain"
          Reason: Wrong button

        Question 1, as corrected
          Count: 1 yes, 1 no, 1 abstain
          Quorum: 3 of 3, with 2 needed
          Majority: 1 of 2, with 2 needed
          The result would be: LOST

      """)

    expect run_command(correct("dev\u{a0} patel", "no")) == printed("Correction 3 is recorded.\n")
    expect read_file_bytes("log") is some(longer) and longer.starts_with(file)
  })
}

// ## Saving

test "a correction that's refused saves nothing" with scenarios {
  with_tool(() => {
    expect run_command(correct("Zed", "no")) == failed(1, "no member is named Zed")
    expect run_command(correct("Dev Patel", "no", clerk: " ")).exit_code == 2
    expect run_command(corrected_report) == failed(2, "log: no such file or folder")
  })
}

test "a saved correction may be repeated by its own clerk, but not by another" with scenarios {
  with_five(five_seated + [depot] + vote(1, [:yes, :yes, :yes, :no, :no]), () => {
    save_corrections([saved_line("Ada Okafor", "no")])
    saved = read_file_bytes("log")
    expect run_command(correct("ADA OKAFOR", "no", "Jo  Marsh"))
      == printed("Correction 1 was already recorded.\n")
    expect run_command(correct("Ada Okafor", "no", "Sam Reed"))
      == failed(1, `Ada Okafor is already recorded as "no" on question 1`)
    expect read_file_bytes("log") == saved
  })
}

test "a correction isn't written into the console's file or the rules" with scenarios {
  with_tool(() => {
    for file in ["meeting", "rules"] {
      expect run_command(correct("Dev Patel", "no", file: file)).exit_code == 1
    }

    expect read_file_bytes("meeting") == example_meeting
    expect read_file_bytes("rules") == example_rules
  })
}

test "one meeting's corrections aren't applied to another" with scenarios {
  with_tool(() => {
    expect run_command(correct("Dev Patel", "no")).exit_code == 0
    write_file("meeting", console_file([motion(1), open(1), close(1), :adjourned]))
    refused = failed(1, "log: correction 1: it was made for another console file")
    expect run_command(corrected_report) == refused
    expect run_command(correct("Grace Lin", "yes")) == refused
  })
}

test "two clerks at once act as if one followed the other" with scenarios {
  other = each(correct("Dev Patel", "abstain", "Sam"), correct("Dev Patel", "no"), corrected_report)
  with_tool(() => check_concurrent(correct("Dev Patel", "no"), other, reads: [corrected_report]))
}

test "whatever fails, a correction is saved whole or not at all" with scenarios {
  with_tool(() => {
    expect run_command(correct("Grace Lin", "yes")).exit_code == 0
    check_all_or_nothing(correct("Dev Patel", "no"), reads: [corrected_report])
  })
}
