// Runs the real main on a simulated machine. The tests here are of the command line itself, and
// end_to_end/ has a file for each other subject.
import server/scenarios { read_file_bytes, run_command, write_file }
import ./end_to_end/helpers { correct, corrected_report, example_meeting, given_twice }
import ./fixtures { example_rules }

// Runs a scene on a machine that has the example's files, named "meeting" and "rules".
pub fn with_tool(scene: fn()) {
  scenarios.run(
    main,
    autostart: false,
    files: [("meeting", example_meeting), ("rules", example_rules)],
    scene,
  )
}

test "a second member isn't corrected in place of the first" with scenarios {
  with_tool(() => {
    expect run_command(correct("Dev Patel", "no") + " --member 'Ada Okafor'")
      == given_twice("--member")
    expect read_file_bytes("log") is none
  })
}

test "a second file of corrections doesn't hide the first" with scenarios {
  with_tool(() => {
    expect run_command(correct("Dev Patel", "no")).exit_code == 0
    write_file("empty", "")
    expect run_command("{corrected_report} --corrections empty") == given_twice("--corrections")
  })
}
