// The report's roll calls and results.
import server/scenarios { run_command, write_file }
import ../fixtures { abandon, close, console_file, declare, leave, motion, open, press, sit }
import ../main { with_tool }
import ./helpers {
  bridge, bridge_heading, correct, corrected_report, example_report, plain_report, printed,
  unanimous, with_three,
}

test "report prints the example's roll calls" with scenarios {
  with_tool(() => { expect run_command(plain_report) == printed(example_report) })
}

test "report says why a question wasn't decided" with scenarios {
  with_tool(() => {
    write_file("meeting", console_file([motion(1), open(1), abandon(1), open(1), :adjourned]))
    expect run_command(plain_report) == printed("""
      Eastmere Town Council, meeting of 2027-01-05

      Question 1: A motion
        Motion (ordinary), needing more than 1/2 of the votes cast

        Vote 1, abandoned at 19:00:20

        Vote 2, still open when the records end at 19:00:40

        Result: NOT DECIDED, as no vote was completed

      No file of corrections was given.

      """)

    write_file("meeting", console_file([
      sit(1, 101),
      motion(1),
      open(1),
      press(1, :yes),
      close(1),
      :adjourned,
    ]))
    expect run_command(plain_report).stdout.ends_with("""
          Count: 1 yes, 0 no, 0 abstain, 6 absent
          Quorum: 1 of 7, with 4 needed
          Majority: 1 of 1, with 1 needed

        Result: NOT DECIDED, as there was no quorum

      No file of corrections was given.

      """)
  })
}

test "report says who is counted, but had left" with scenarios {
  in_turn = [sit(1, 3), press(1, :abstain), sit(1, 2), press(1, :yes), sit(1, 1), press(1, :yes)]
  with_three([bridge, open(1)] + in_turn + [leave(1), sit(2, 2), close(1)], () => {
    expect run_command(plain_report) == printed("""
      {bridge_heading}

        Vote 1, closed at 19:01:40
          Ada Okafor   yes
          Ben Hartley  yes
          Dev Patel    abstain
          Count: 2 yes, 0 no, 1 abstain
          Quorum: 3 of 3, with 2 needed
          Majority: 2 of 2, with 2 needed
          Ada Okafor is counted, but was in no seat when this vote closed
          Dev Patel is counted, but was in no seat when this vote closed

        Result: CARRIED

      No file of corrections was given.

      """)
  })
}

test "who had left follows the late conflicts, and no correction changes it" with scenarios {
  retake = [open(1), press(1, :yes), press(2, :no), leave(1), leave(3), close(1)]
  with_three(unanimous + retake + [declare(2, 1), open(1), close(1)], () => {
    expect run_command(correct("Ada Okafor", "absent")).exit_code == 0
    expect run_command(correct("Dev Patel", "yes")).exit_code == 0
    report = run_command(corrected_report).stdout
    expect report.count("in no seat") == 1
    expect report.contains("""
          Ben Hartley declared a conflict only after this vote closed
          Ada Okafor is counted, but was in no seat when this vote closed

        Vote 3, closed at 19:02:50, DISREGARDED
      """)
  })
}
