// Files that are missing, or that can't be used.
import server/scenarios { run_command, write_file }
import ../fixtures { close, console_file, example_rules }
import ../main { with_tool }
import ./helpers { failed, torn_in_second_record }

test "a missing file and a file of another kind are refused" with scenarios {
  with_tool(() => {
    write_file("minutes", "The council met.")
    expect run_command("records nothing") == failed(2, "nothing: no such file or folder")
    expect run_command("records minutes")
      == failed(1, "minutes: this isn't a voting console's file")
  })
}

test "report prints nothing for a damaged meeting, an impossible one or bad rules" with scenarios {
  with_tool(() => {
    write_file("torn", torn_in_second_record)
    write_file("odd", console_file([close(1), :adjourned]))
    write_file("twice", example_rules.replace("102", "101"))
    expect run_command("report torn --rules rules") == failed(
      1,
      "torn: record 2, at byte 21: the file ends inside this record (--salvage reads what comes before it)",
    )
    expect run_command("report odd --rules rules")
      == failed(1, "odd: record 1: voting on question 1 isn't open")
    expect run_command("report meeting --rules twice")
      == failed(1, "twice: card 101 is listed twice")
  })
}

test "minutes refuses what report does, in the same words" with scenarios {
  with_tool(() => {
    write_file("torn", torn_in_second_record)
    write_file("odd", console_file([close(1), :adjourned]))
    write_file("twice", example_rules.replace("102", "101"))
    write_file("broken", "not a correction")
    for arguments in [
      "nothing --rules rules",
      "rules --rules rules --salvage",
      "torn --rules rules",
      "odd --rules rules",
      "meeting",
      "meeting --rules twice",
      "meeting --rules rules --rules rules",
      "meeting --rules rules --corrections nothing",
      "torn --rules rules --corrections broken --salvage",
    ] {
      answer = run_command("minutes {arguments}")
      expect answer.exit_code != 0 and answer.stdout.is_empty()
      expect answer == run_command("report {arguments}")
    }
  })
}
