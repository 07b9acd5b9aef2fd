// These tests run the real main on a simulated machine.
import server/scenarios { CommandResult, run_command, write_file }
import ./fixtures { console_file, motion }

const example_meeting: [u8] = embed "../examples/meeting.cvf"
const example_records: [u8] = embed "../examples/records.txt"

fn with_tool(scene: fn()) {
  scenarios.run(main, autostart: false, files: [("meeting", example_meeting)], scene)
}

fn failed(exit_code: u8, message: Str) -> CommandResult {
  CommandResult { exit_code, stderr: "rollcall: {message}\n" }
}

fn printed(output: [u8]) -> CommandResult { CommandResult { stdout: output.utf8_lossy() } }

test "records lists the example" with scenarios {
  with_tool(() => {
    expect run_command("records meeting") == printed(example_records)
  })
}

test "records lists a damaged file as far as the damage" with scenarios {
  with_tool(() => {
    write_file("torn", example_meeting[..30])
    expect run_command("records torn") == CommandResult {
      ..failed(1, "torn: record 2, at byte 21: the file ends inside this record"),
      stdout: "    1  19:00:00  seat 1: card 101 inserted\n",
    }
  })
}

test "a missing file and a file of another kind are refused" with scenarios {
  with_tool(() => {
    write_file("minutes", "The council met.")
    expect run_command("records nothing") == failed(2, "nothing: no such file or folder")
    expect run_command("records minutes")
      == failed(1, "minutes: this isn't a voting console's file")
  })
}

test "a title can't add lines or escapes to the output" with scenarios {
  with_tool(() => {
    write_file("odd", console_file([motion(1, "a\n\u{1b}b"), :adjourned]))
    expect run_command("records odd").stdout.contains(": a\u{fffd}\u{fffd}b\n")
  })
}
