// Presses that weren't counted, and conflicts of interest that weren't applied.
import server/scenarios { run_command, write_file }
import ../console { Event }
import ../fixtures { close, console_file, declare, leave, motion, open, press, sit }
import ../main { with_tool }
import ./helpers {
  corrected_minutes, depot, plain_minutes, plain_report, printed, saved_line, three_seated, vote,
  with_five,
}

// Ben Hartley's conflict was meant for question 1. Carmen Ruiz's comes before its question.
const mistaken_conflicts: List<Event> = three_seated
  + [sit(4, 4), sit(5, 5), depot, declare(2, 11), declare(22, 1), declare(3, 5)]
  + vote(1, [:yes, :yes, :yes, :no, :no])
  + [motion(5, "Plant oaks"), open(5)]
  + [press(1, :yes), press(2, :yes), press(4, :yes), press(5, :no), close(5)]

test "report notes what it couldn't count, and a conflict that came too late" with scenarios {
  with_tool(() => {
    write_file("meeting", console_file([
      sit(1, 999),
      motion(1),
      open(1),
      press(1, :yes),
      close(1),
      press(1, :no),
      declare(999, 1),
      declare(103, 1),
      declare(101, 1),
      :adjourned,
    ]))
    expect run_command(plain_report).stdout.ends_with("""
          Ada Okafor declared a conflict only after this vote closed
          Carmen Ruiz declared a conflict only after this vote closed

        Result: NOT DECIDED, as there was no quorum

      Notes
        19:00:00  Card 999 in seat 1 belongs to no member (record 1)
        19:00:30  Not counted: yes on question 1 from seat 1, with no identified member (record 4)
        19:00:50  Not counted: no from seat 1, with no vote open (record 6)
        19:01:00  Not applied: a conflict on question 1 for card 999, which belongs to no member (record 7)
        19:01:10  Carmen Ruiz declared a conflict on question 1 (record 8)
        19:01:20  Ada Okafor declared a conflict on question 1 (record 9)

      No file of corrections was given.

      """)
  })
}

test "a minute shows each seat whose press was lost in the deciding vote" with scenarios {
  events = three_seated
    + [sit(5, 5), sit(4, 44), depot]
    + [open(1), press(1, :yes), press(8, :no), close(1), press(7, :yes)]
    + [open(1), press(1, :yes), press(2, :no), press(3, :no), press(5, :yes)]
    + [press(10, :no), press(4, :no), press(4, :yes), leave(5), close(1)]
  with_five(events, () => {
    write_file("log", saved_line("Dev Patel", "yes", "He had a new card"))
    expect run_command("{corrected_minutes} --question 1") == printed("""
      Question 1: Lease the depot
        Motion (ordinary), needing more than 1/2 of the votes cast
        Result: LOST (vote 2 of 2, closed at 19:03:20)
        For (2): Ada Okafor; Lin, Grace
        Against (2): Ben Hartley; Carmen Ruiz
        Absent (1): Dev Patel
        Quorum: 4 of 5, with 3 needed
        Majority: 2 of 4, with 3 needed
        Lin, Grace is counted, but was in no seat when this vote closed
        Not counted: a press from seat 4, with no identified member
        Not counted: a press from seat 10, with no identified member
        Correction 1, by Jo Marsh on 2027-01-06 at 09:00:00 UTC
          Question 1: Dev Patel, from "absent" to "yes"
          Reason: He had a new card
        As corrected, the result would be DIFFERENT: CARRIED
          For (3): Ada Okafor; Dev Patel; Lin, Grace
          Against (2): Ben Hartley; Carmen Ruiz
          Quorum: 5 of 5, with 3 needed
          Majority: 3 of 5, with 3 needed

      """)
  })
}

test "the report and the full minutes show each conflict that had no effect" with scenarios {
  with_five(mistaken_conflicts, () => {
    expect run_command(plain_report).stdout.ends_with("""
      Notes
        19:01:00  Not applied: a conflict on question 11 for Ben Hartley, as these records have no such question (record 7)
        19:01:10  Not applied: a conflict on question 1 for card 22, which belongs to no member (record 8)
        19:01:20  Carmen Ruiz declared a conflict on question 5 (record 9)

      No file of corrections was given.

      """)

    expect run_command(plain_minutes) == printed("""
      Eastmere, meeting of 2027-01-05

      Attended (5): Ada Okafor; Ben Hartley; Carmen Ruiz; Dev Patel; Lin, Grace

      19:01:00  Not applied: a conflict on question 11 for Ben Hartley, as these records have no such question (record 7)
      19:01:10  Not applied: a conflict on question 1 for card 22, which belongs to no member (record 8)

      Question 1: Lease the depot
        Motion (ordinary), needing more than 1/2 of the votes cast
        Result: CARRIED (vote 1 of 1, closed at 19:02:30)
        For (3): Ada Okafor; Ben Hartley; Carmen Ruiz
        Against (2): Dev Patel; Lin, Grace
        Quorum: 5 of 5, with 3 needed
        Majority: 3 of 5, with 3 needed

      Question 5: Plant oaks
        Motion (ordinary), needing more than 1/2 of the votes cast
        Result: CARRIED (vote 1 of 1, closed at 19:03:40)
        For (3): Ada Okafor; Ben Hartley; Dev Patel
        Against (1): Lin, Grace
        Recused (1): Carmen Ruiz
        Quorum: 4 of 5, with 3 needed
        Majority: 3 of 4, with 3 needed

      No file of corrections was given.

      """)

    expect not run_command("{plain_minutes} --question 1").stdout.contains("Not applied")
  })
}

test "a conflict isn't applied if its question was only moved after the damage" with scenarios {
  with_five([], () => {
    write_file("meeting", console_file(mistaken_conflicts[..16]))
    note = "19:01:20  Not applied: a conflict on question 5 for Carmen Ruiz, "
      + "as these records have no such question (record 9)\n"
    expect run_command("{plain_report} --salvage").stdout.contains("\n  {note}")
    expect run_command("{plain_minutes} --salvage").stdout.contains("\n{note}")
  })
}
