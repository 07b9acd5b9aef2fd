// The full minutes: who attended, the deciding votes, and who came or went between them.
import server/scenarios { run_command, write_file }
import ../console { Button }
import ../fixtures { close, console_file, declare, leave, motion, open, press, sit }
import ../main { with_tool }
import ./helpers {
  bridge, depot, five_years, plain_minutes, printed, three_seated, vote, with_five,
}

test "nobody attends by a card that isn't a member's" with scenarios {
  with_five([sit(1, 99)], () => {
    expect run_command(plain_minutes) == printed("""
      Eastmere, meeting of 2027-01-05

      Did not attend (5): Ada Okafor; Ben Hartley; Carmen Ruiz; Dev Patel; Lin, Grace

      No file of corrections was given.

      """)
  })
}

test "minutes give only the deciding votes, and who joined between them" with scenarios {
  events = three_seated
    + [sit(5, 5), depot, declare(2, 1), five_years]
    + [open(2), press(1, :yes), press(2, :yes), press(3, :yes), press(5, :abstain), close(2)]
    + [open(1), press(1, :yes), press(3, :no), press(5, :no), close(1), sit(4, 4)]
    + [open(1), press(1, :yes), press(3, :yes), press(4, :yes), press(5, :no), close(1)]
  with_five(events, () => {
    expect run_command(plain_minutes) == printed("""
      Eastmere, meeting of 2027-01-05

      Attended (5): Ada Okafor; Ben Hartley; Carmen Ruiz; Dev Patel; Lin, Grace

      Question 2: Limit it to five years
        Amendment to question 1 (ordinary), needing more than 1/2 of the votes cast
        Result: CARRIED (vote 1 of 1, closed at 19:02:00)
        For (2): Ada Okafor; Carmen Ruiz
        Abstained (1): Lin, Grace
        Recused (1): Ben Hartley
        Absent (1): Dev Patel
        Quorum: 3 of 5, with 3 needed
        Majority: 2 of 2, with 2 needed

      Dev Patel joined at 19:03:00

      Question 1: Lease the depot
        Motion (ordinary), needing more than 1/2 of the votes cast
        Amended by question 2: Limit it to five years
        Result: CARRIED (vote 2 of 2, closed at 19:04:00)
        For (3): Ada Okafor; Carmen Ruiz; Dev Patel
        Against (1): Lin, Grace
        Recused (1): Ben Hartley
        Quorum: 4 of 5, with 3 needed
        Majority: 3 of 4, with 3 needed

      No file of corrections was given.

      """)
  })
}

const three_majorities = """
  \{"council": "Eastmere",
   "members": [\{"name": "Ada Okafor", "cards": [1]}, \{"name": "Ben Hartley", "cards": [2]},
               \{"name": "Carmen Ruiz", "cards": [3]}, \{"name": "Dev Patel", "cards": [4]},
               \{"name": "Eve Lund", "cards": [5]}],
   "quorum": \{"needs": "at least 4/5", "counts_recused": true},
   "majorities": \{"land": \{"needs": "at least 2/3", "of": "present"},
                  "budget": \{"needs": "more than 1/2", "of": "eligible_members"},
                  "charter": \{"needs": "at least 2/5", "of": "all_members"}}}
  """

test "the same roll call is decided by the majority for each question's kind" with scenarios {
  buttons: List<Button> = [:yes, :yes, :yes, :abstain]
  events = three_seated
    + [sit(4, 4), motion(1, "Sell the depot", "land"), declare(2, 1)]
    + vote(1, buttons)
    + [motion(2, "Raise the rates", "budget"), declare(2, 2)]
    + vote(2, buttons)
    + [motion(3, "Meet on Mondays", "charter"), declare(2, 3)]
    + vote(3, buttons)
  roll_call = """
      For (2): Ada Okafor; Carmen Ruiz
      Abstained (1): Dev Patel
      Recused (1): Ben Hartley
      Absent (1): Eve Lund
      Quorum: 4 of 5, with 4 needed
    """
  with_tool(() => {
    write_file("rules", three_majorities)
    write_file("meeting", console_file(events + [:adjourned]))
    expect run_command(plain_minutes) == printed("""
      Eastmere, meeting of 2027-01-05

      Attended (4): Ada Okafor; Ben Hartley; Carmen Ruiz; Dev Patel
      Did not attend (1): Eve Lund

      Question 1: Sell the depot
        Motion (land), needing at least 2/3 of the members present and not recused
        Result: CARRIED (vote 1 of 1, closed at 19:01:50)
      {roll_call}
        Majority: 2 of 3, with 2 needed

      Question 2: Raise the rates
        Motion (budget), needing more than 1/2 of the members not recused
        Result: LOST (vote 1 of 1, closed at 19:03:10)
      {roll_call}
        Majority: 2 of 4, with 3 needed

      Question 3: Meet on Mondays
        Motion (charter), needing at least 2/5 of the members
        Result: CARRIED (vote 1 of 1, closed at 19:04:30)
      {roll_call}
        Majority: 2 of 5, with 2 needed

      No file of corrections was given.

      """)
  })
}

test "minutes say who came or went between decisions, but not who only moved or stepped out"
    with scenarios {
  events = three_seated
    + [sit(4, 4), bridge, motion(2, "Mend the fence"), motion(3, "Plant oaks")]
    + vote(1, [:yes, :yes, :yes, :no])
    + [leave(4), sit(4, 4), leave(3), sit(3, 3), sit(7, 1), leave(1), leave(4), sit(2, 5)]
    + [open(2), press(7, :yes), press(2, :yes), press(3, :no), leave(3), close(2)]
    + [declare(1, 2), declare(2, 3), sit(2, 99), sit(3, 3), sit(6, 3)]
    + [open(3), press(7, :yes), press(2, :yes), close(3), leave(7)]
  with_five(events, () => {
    expect run_command(plain_minutes) == printed("""
      Eastmere, meeting of 2027-01-05

      Attended (5): Ada Okafor; Ben Hartley; Carmen Ruiz; Dev Patel; Lin, Grace

      Question 1: Repair the bridge
        Motion (ordinary), needing more than 1/2 of the votes cast
        Result: CARRIED (vote 1 of 1, closed at 19:02:00)
        For (3): Ada Okafor; Ben Hartley; Carmen Ruiz
        Against (1): Dev Patel
        Absent (1): Lin, Grace
        Quorum: 4 of 5, with 3 needed
        Majority: 3 of 4, with 3 needed

      Dev Patel left at 19:03:10
      Ben Hartley left at 19:03:20
      Lin, Grace joined at 19:03:20
      Carmen Ruiz left at 19:04:10

      Question 2: Mend the fence
        Motion (ordinary), needing more than 1/2 of the votes cast
        Result: CARRIED (vote 1 of 1, closed at 19:04:20)
        For (2): Ada Okafor; Lin, Grace
        Against (1): Carmen Ruiz
        Absent (2): Ben Hartley; Dev Patel
        Quorum: 3 of 5, with 3 needed
        Majority: 2 of 3, with 2 needed
        Ada Okafor declared a conflict only after this vote closed
        Carmen Ruiz is counted, but was in no seat when this vote closed

      Lin, Grace left at 19:04:50
      Carmen Ruiz joined at 19:05:00

      Question 3: Plant oaks
        Motion (ordinary), needing more than 1/2 of the votes cast
        Result: NOT DECIDED, as there was no quorum (vote 1 of 1, closed at 19:05:50)
        For (1): Ada Okafor
        Not voting (1): Carmen Ruiz
        Recused and absent (1): Ben Hartley
        Absent (2): Dev Patel; Lin, Grace
        Quorum: 2 of 5, with 3 needed
        Majority: 1 of 1, with 1 needed
        Not counted: a press from seat 2, with no identified member

      No file of corrections was given.

      """)
  })
}
