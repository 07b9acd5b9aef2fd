// What a question's minute says of its amendments.
import server/scenarios { read_file_bytes, run_command, write_file }
import ../console { Button, Event }
import ../fixtures { abandon, amendment, leave, motion, open, press }
import ./helpers {
  corrected_minutes, depot, five_seated, five_years, plain_minutes, printed, save_corrections,
  saved_line, three_seated, vote, with_five,
}

// A vote in which the first members, this many of the five, press yes, and the others no.
fn divided(question: u16, ayes: Int) -> List<Event> {
  vote(question, List.filled_by(5, at => if at < ayes { Button.yes } else { Button.no }))
}

// The corrections would make amendment 2 LOST and amendment 3 CARRIED, and leave amendment 4.
fn with_corrected_amendments(ending: [Event], scene: fn()) {
  events = five_seated
    + [depot, five_years]
    + divided(2, 3)
    + [amendment(3, 1, "Double the rent")]
    + divided(3, 2)
    + [amendment(4, 1, "Keep the slipway")]
    + divided(4, 5)
  with_five(events + ending, () => {
    save_corrections([
      saved_line("Lin, Grace", "yes", question: 3),
      saved_line("Ada Okafor", "no", question: 2),
      saved_line("Dev Patel", "no", question: 4),
    ])
    scene()
  })
}

// ## Which are listed

test "questions come as they were decided, each with the amendments that had carried"
    with scenarios {
  moved = [
    motion(9, "Buy a van"),
    motion(1, "Paint the hall"),
    amendment(2, 1, "In green"),
    amendment(3, 2, "Dark green"),
    amendment(4, 1, "By May"),
    amendment(5, 1, "Twice"),
    amendment(6, 1, "And the gate"),
    amendment(7, 9, "Secondhand"),
    motion(8, "Sell the mower"),
  ]
  ayes: List<Button> = [:yes, :yes, :yes]
  voting = vote(4, [:yes, :yes])
    + vote(3, ayes)
    + vote(5, [:yes, :no, :no])
    + vote(2, [:yes, :yes, :no])
    + [open(1), abandon(1)]
    + vote(1, ayes)
    + vote(6, ayes)
    + vote(7, ayes)
    + vote(1, [])
    + [open(8), press(1, :yes), press(2, :yes), press(3, :yes), abandon(8)]
  with_five(three_seated + moved + voting, () => {
    write_file("log", "")
    expect run_command(corrected_minutes) == printed("""
      Eastmere, meeting of 2027-01-05

      Attended (3): Ada Okafor; Ben Hartley; Carmen Ruiz
      Did not attend (2): Dev Patel; Lin, Grace

      Question 4: By May
        Amendment to question 1 (ordinary), needing more than 1/2 of the votes cast
        Result: CARRIED (vote 1 of 1, closed at 19:02:30)
        For (2): Ada Okafor; Ben Hartley
        Not voting (1): Carmen Ruiz
        Absent (2): Dev Patel; Lin, Grace
        Quorum: 3 of 5, with 3 needed
        Majority: 2 of 2, with 2 needed

      Question 3: Dark green
        Amendment to question 2 (ordinary), needing more than 1/2 of the votes cast
        Result: CARRIED (vote 1 of 1, closed at 19:03:20)
        For (3): Ada Okafor; Ben Hartley; Carmen Ruiz
        Absent (2): Dev Patel; Lin, Grace
        Quorum: 3 of 5, with 3 needed
        Majority: 3 of 3, with 2 needed

      Question 5: Twice
        Amendment to question 1 (ordinary), needing more than 1/2 of the votes cast
        Result: LOST (vote 1 of 1, closed at 19:04:10)
        For (1): Ada Okafor
        Against (2): Ben Hartley; Carmen Ruiz
        Absent (2): Dev Patel; Lin, Grace
        Quorum: 3 of 5, with 3 needed
        Majority: 1 of 3, with 2 needed

      Question 2: In green
        Amendment to question 1 (ordinary), needing more than 1/2 of the votes cast
        Amended by question 3: Dark green
        Result: CARRIED (vote 1 of 1, closed at 19:05:00)
        For (2): Ada Okafor; Ben Hartley
        Against (1): Carmen Ruiz
        Absent (2): Dev Patel; Lin, Grace
        Quorum: 3 of 5, with 3 needed
        Majority: 2 of 3, with 2 needed

      Question 1: Paint the hall
        Motion (ordinary), needing more than 1/2 of the votes cast
        Amended by question 4: By May
        Amended by question 2: In green
          Question 2 was itself amended by question 3
        Result: CARRIED (vote 2 of 3, closed at 19:06:10)
        For (3): Ada Okafor; Ben Hartley; Carmen Ruiz
        Absent (2): Dev Patel; Lin, Grace
        Quorum: 3 of 5, with 3 needed
        Majority: 3 of 3, with 2 needed

      Question 6: And the gate
        Amendment to question 1 (ordinary), needing more than 1/2 of the votes cast
        Result: CARRIED (vote 1 of 1, closed at 19:07:00)
        For (3): Ada Okafor; Ben Hartley; Carmen Ruiz
        Absent (2): Dev Patel; Lin, Grace
        Quorum: 3 of 5, with 3 needed
        Majority: 3 of 3, with 2 needed

      Question 7: Secondhand
        Amendment to question 9 (ordinary), needing more than 1/2 of the votes cast
        Result: CARRIED (vote 1 of 1, closed at 19:07:50)
        For (3): Ada Okafor; Ben Hartley; Carmen Ruiz
        Absent (2): Dev Patel; Lin, Grace
        Quorum: 3 of 5, with 3 needed
        Majority: 3 of 3, with 2 needed

      Question 9: Buy a van
        Motion (ordinary), needing more than 1/2 of the votes cast
        Amended by question 7: Secondhand
        Result: NOT DECIDED, as no vote was completed

      Question 8: Sell the mower
        Motion (ordinary), needing more than 1/2 of the votes cast
        Result: NOT DECIDED, as no vote was completed

      """)
  })
}

test "a minute lists the amendments that stood when it was decided, and how they ended"
    with scenarios {
  events = five_seated
    + [depot, five_years]
    + divided(2, 3)
    + [amendment(3, 1, "Double the rent")]
    + divided(3, 4)
    + [amendment(4, 1, "Keep the slipway")]
    + divided(4, 1)
    + [amendment(5, 1, "Review it yearly")]
    + divided(5, 5)
    + divided(1, 4)
    + divided(3, 2)
    + divided(2, 3)
    + divided(4, 4)
    + vote(5, [])
  with_five(events, () => {
    expect run_command("{plain_minutes} --question 1") == printed("""
      Question 1: Lease the depot
        Motion (ordinary), needing more than 1/2 of the votes cast
        Amended by question 5: Review it yearly
        Amended by question 3: Double the rent
          Question 3 was taken again later: LOST
        Amended by question 2: Limit it to five years
          Question 2 was taken again later: CARRIED
        Result: CARRIED (vote 1 of 1, closed at 19:07:20)
        For (4): Ada Okafor; Ben Hartley; Carmen Ruiz; Dev Patel
        Against (1): Lin, Grace
        Quorum: 5 of 5, with 3 needed
        Majority: 4 of 5, with 3 needed

      No file of corrections was given.

      """)
  })
}

// ## Amendments to amendments

test "a minute says that an amendment was itself amended, and goes no deeper" with scenarios {
  events = five_seated
    + [depot, five_years, amendment(3, 2, "Replace five with fifty")]
    + [amendment(4, 3, "Replace fifty with forty")]
    + divided(4, 3)
    + divided(3, 3)
    + [amendment(5, 2, "Add a break clause")]
    + divided(5, 1)
    + divided(2, 3)
    + divided(1, 4)
  with_five(events, () => {
    expect run_command("{plain_minutes} --question 1") == printed("""
      Question 1: Lease the depot
        Motion (ordinary), needing more than 1/2 of the votes cast
        Amended by question 2: Limit it to five years
          Question 2 was itself amended by question 3
        Result: CARRIED (vote 1 of 1, closed at 19:07:20)
        For (4): Ada Okafor; Ben Hartley; Carmen Ruiz; Dev Patel
        Against (1): Lin, Grace
        Quorum: 5 of 5, with 3 needed
        Majority: 4 of 5, with 3 needed

      No file of corrections was given.

      """)
  })
}

test "an amendment's final result follows its own amendments, even without a quorum"
    with scenarios {
  events = five_seated
    + [depot, five_years, amendment(3, 2)]
    + divided(3, 3)
    + divided(2, 3)
    + divided(1, 3)
    + [leave(3), leave(4), leave(5)]
    + vote(2, [:yes])
  with_five(events, () => {
    expect run_command("{plain_minutes} --question 1").stdout.lines()[2..6] == [
      "  Amended by question 2: Limit it to five years",
      "    Question 2 was itself amended by question 3",
      "    Question 2 was taken again later: NOT DECIDED, as there was no quorum",
      "  Result: CARRIED (vote 1 of 1, closed at 19:04:40)",
    ]
  })
}

test "what an amendment was itself amended by follows its own block, and so its final vote"
    with scenarios {
  adopted = five_seated
    + [depot, five_years, amendment(3, 2, "Replace five with fifty")]
    + divided(3, 3)
    + divided(2, 3)
    + divided(1, 4)
  with_five(adopted + divided(3, 0) + divided(2, 4), () => {
    expect not run_command("{plain_minutes} --question 2").stdout.contains("Amended by")
    expect run_command("{plain_minutes} --question 1") == printed("""
      Question 1: Lease the depot
        Motion (ordinary), needing more than 1/2 of the votes cast
        Amended by question 2: Limit it to five years
          Question 2 was taken again later: CARRIED
        Result: CARRIED (vote 1 of 1, closed at 19:04:40)
        For (4): Ada Okafor; Ben Hartley; Carmen Ruiz; Dev Patel
        Against (1): Lin, Grace
        Quorum: 5 of 5, with 3 needed
        Majority: 4 of 5, with 3 needed

      No file of corrections was given.

      """)
  })
}

// ## Corrected amendments

test "a minute ends with each amendment whose result would differ as corrected" with scenarios {
  with_corrected_amendments(divided(1, 4), () => {
    saved = read_file_bytes("log") else panic("there are corrections")
    write_file("log", concat([saved, saved_line("Lin, Grace", "abstain", "Told the chair")]))
    expect run_command("{corrected_minutes} --question 1") == printed("""
      Question 1: Lease the depot
        Motion (ordinary), needing more than 1/2 of the votes cast
        Amended by question 2: Limit it to five years
        Amended by question 4: Keep the slipway
        Result: CARRIED (vote 1 of 1, closed at 19:06:00)
        For (4): Ada Okafor; Ben Hartley; Carmen Ruiz; Dev Patel
        Against (1): Lin, Grace
        Quorum: 5 of 5, with 3 needed
        Majority: 4 of 5, with 3 needed
        Correction 4, by Jo Marsh on 2027-01-06 at 09:00:00 UTC
          Question 1: Lin, Grace, from "no" to "abstain"
          Reason: Told the chair
        As corrected, the result would be the same: CARRIED
          For (4): Ada Okafor; Ben Hartley; Carmen Ruiz; Dev Patel
          Abstained (1): Lin, Grace
          Quorum: 5 of 5, with 3 needed
          Majority: 4 of 4, with 3 needed
        As corrected, the result of amendment 2 would be DIFFERENT: LOST
        As corrected, the result of amendment 3 would be DIFFERENT: CARRIED

      """)
  })
}

test "a question with no completed vote also names its corrected amendments" with scenarios {
  with_corrected_amendments([], () => {
    expect run_command("{corrected_minutes} --question 1") == printed("""
      Question 1: Lease the depot
        Motion (ordinary), needing more than 1/2 of the votes cast
        Amended by question 2: Limit it to five years
        Amended by question 4: Keep the slipway
        Result: NOT DECIDED, as no vote was completed
        As corrected, the result of amendment 2 would be DIFFERENT: LOST
        As corrected, the result of amendment 3 would be DIFFERENT: CARRIED

      """)
  })
}
