// Votes that are taken again, and which of them decides.
import server/scenarios { run_command }
import ../fixtures { abandon, close, motion, open, press }
import ./helpers {
  all_in_favor, bridge_heading, corrected_report, plain_report, printed, save_corrections,
  saved_line, unanimous, with_three,
}

const none_voting = """
      Ada Okafor   not voting
      Ben Hartley  not voting
      Dev Patel    not voting
      Count: 0 yes, 0 no, 0 abstain, 3 not voting
      Quorum: 3 of 3, with 2 needed
      Majority: 0 of 0, with 1 needed
  """

test "a vote that's opened and closed by mistake doesn't overturn a decision" with scenarios {
  with_three(unanimous + [open(1), close(1)], () => {
    expect run_command(plain_report) == printed("""
      {bridge_heading}

        Vote 1, closed at 19:01:20
      {all_in_favor}

        Vote 2, closed at 19:01:40, DISREGARDED, as no button was pressed
      {none_voting}

        Result: CARRIED

      No file of corrections was given.

      """)
  })
}

test "a retake decides if it has any press, or if no vote had one" with scenarios {
  hall = [motion(2, "Paint the hall"), open(2), close(2), open(2), close(2)]
  with_three(unanimous + [open(1), press(9, :yes), close(1)] + hall, () => {
    expect run_command(plain_report) == printed("""
      {bridge_heading}

        Vote 1, closed at 19:01:20, REPLACED by a later vote
      {all_in_favor}

        Vote 2, closed at 19:01:50
      {none_voting}

        Result: LOST

      Question 2: Paint the hall
        Motion (ordinary), needing more than 1/2 of the votes cast

        Vote 1, closed at 19:02:20, REPLACED by a later vote
      {none_voting}

        Vote 2, closed at 19:02:40
      {none_voting}

        Result: LOST

      Notes
        19:01:40  Not counted: yes on question 1 from seat 9, with no identified member (record 11)

      No file of corrections was given.

      """)
  })
}

test "saved corrections apply to the deciding vote, even if they now change nothing"
    with scenarios {
  slip = [open(1), close(1)]
  retake = [open(1), press(1, :no), press(2, :no), press(3, :yes), close(1)]
  with_three(unanimous + slip + retake + [open(1), press(1, :yes), abandon(1)] + slip, () => {
    save_corrections([
      saved_line("Dev Patel", "yes", "Lost in the last vote"),
      saved_line("Ben Hartley", "yes"),
    ])
    expect run_command(corrected_report) == printed("""
      {bridge_heading}

        Vote 1, closed at 19:01:20, REPLACED by a later vote
      {all_in_favor}

        Vote 2, closed at 19:01:40, REPLACED by a later vote
      {none_voting}

        Vote 3, closed at 19:02:30
          Ada Okafor   no
          Ben Hartley  no
          Dev Patel    yes
          Count: 1 yes, 2 no, 0 abstain
          Quorum: 3 of 3, with 2 needed
          Majority: 1 of 3, with 2 needed

        Vote 4, abandoned at 19:03:00

        Vote 5, closed at 19:03:20, DISREGARDED, as no button was pressed
      {none_voting}

        Result: LOST
        A clerk has corrected this roll call. See the corrections below.

      Corrections

        Correction 1, by Jo Marsh on 2027-01-06 at 09:00:00 UTC
          Question 1: Dev Patel, from "yes" to "yes"
          Reason: Lost in the last vote

        Correction 2, by Jo Marsh on 2027-01-06 at 09:00:00 UTC
          Question 1: Ben Hartley, from "no" to "yes"
          Reason: Wrong button

        Question 1, as corrected
          Count: 2 yes, 1 no, 0 abstain
          Quorum: 3 of 3, with 2 needed
          Majority: 2 of 3, with 2 needed
          The result would be: CARRIED

      """)
  })
}
