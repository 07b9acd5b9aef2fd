// Runs the real main on a simulated machine. The tests here are of the command line itself, and
// end_to_end/ has a file for each other subject.
import server/scenarios { read_file_bytes, run_command, write_file }
import ./end_to_end/helpers { correct, corrected_report, example_meeting, given_twice, printed }
import ./fixtures { example_rules }

// Runs a scene on a machine that has the example's files, named "meeting" and "rules".
pub fn with_tool(scene: fn()) {
  scenarios.run(
    main,
    autostart: false,
    files: [("meeting", example_meeting), ("rules", example_rules)],
    scene,
  )
}

test "--help describes the commands, and the options of each" with scenarios {
  with_tool(() => {
    expect run_command("--help") == printed("""
      usage: rollcall COMMAND
      Turns a council chamber's button records into named roll calls.
        report MEETING   print the roll calls
        minutes MEETING  print the votes as they go into the minutes
        correct MEETING  add a clerk's correction
        records MEETING  list the console's records, just as they are
        -h, --help

      """)

    expect run_command("report --help") == printed("""
      usage: rollcall report [options] MEETING
      print the roll calls
        --rules PATH        the council's members, quorum and majorities (required)
        --corrections PATH  the corrections to print after the roll calls
        --salvage           read a damaged file as far as the damage
        -h, --help

      """)

    expect run_command("minutes --help") == printed("""
      usage: rollcall minutes [options] MEETING
      print the votes as they go into the minutes
        --rules PATH        the council's members, quorum and majorities (required)
        --corrections PATH  the corrections to print after the roll calls
        --question N        print only the question with this number
        --salvage           read a damaged file as far as the damage
        -h, --help

      """)

    expect run_command("correct --help") == printed("""
      usage: rollcall correct [options] MEETING
      add a clerk's correction
        --rules PATH        the council's members, quorum and majorities (required)
        --corrections PATH  this meeting's corrections, which is created if it's missing (required)
        --question N        the question's number (required)
        --member TEXT       the member's name (required)
        --to NAME           where the member really stood (one of yes, no, abstain, not-voting, recused, recused-absent, absent) (required)
        --clerk TEXT        who is making the correction (required)
        --reason TEXT       why it's needed (required)
        --salvage           read a damaged file as far as the damage
        -h, --help

      """)

    expect run_command("records --help") == printed("""
      usage: rollcall records MEETING
      list the console's records, just as they are
        -h, --help

      """)
  })
}

test "a second member isn't corrected in place of the first" with scenarios {
  with_tool(() => {
    expect run_command(correct("Dev Patel", "no") + " --member 'Ada Okafor'")
      == given_twice("--member")
    expect read_file_bytes("log") is none
  })
}

test "a second file of corrections doesn't hide the first" with scenarios {
  with_tool(() => {
    expect run_command(correct("Dev Patel", "no")).exit_code == 0
    write_file("empty", "")
    expect run_command("{corrected_report} --corrections empty") == given_twice("--corrections")
  })
}
