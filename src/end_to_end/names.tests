// Names, titles and reasons that have odd spaces, invisible characters or escapes.
import server/scenarios { CommandResult, read_file_bytes, run_command, write_file }
import ../fixtures { amendment, console_file, example_rules, motion }
import ../main { with_tool }
import ./helpers {
  bridge, correct, corrected_report, failed, plain_minutes, plain_report, printed, three_seated,
  unanimous, vote, with_council, with_five,
}

fn blank(option: Str) -> CommandResult {
  failed(2, "{option}: must be one line of text, and not blank (see --help)")
}

// Spaces, joiners, fillers, variation selectors and tags, none of which leaves a mark
const unseen: List<Char> = (
  " \u{a0}\u{2003}\u{3000}\u{200b}\u{feff}"
    + "\u{ad}\u{34f}\u{180e}\u{200c}\u{200d}\u{2060}\u{2063}"
    + "\u{115f}\u{1160}\u{3164}\u{ffa0}\u{fe0f}\u{e0100}\u{e0041}"
).char_list()

type Unseen = Int where 0 <= it < unseen.size

// That's what `--clerk "$(cat name.txt)"` gives, if an editor saved the file empty.
test "a byte order mark isn't a clerk's name" with scenarios {
  with_tool(() => {
    expect run_command(correct("Dev Patel", "no", clerk: "\u{feff}")) == blank("--clerk")
    expect read_file_bytes("log") is none
  })
}

test "a name or a reason is accepted just if some of it can be seen" (
  first: Unseen,
  rest: List<Unseen>,
) with scenarios {
  nothing = ([first] + rest).map(at => "{unseen[at]}").join("")
  with_tool(() => {
    correction = correct("Dev Patel", "no")
    expect run_command(correction.replace("Jo", nothing)) == blank("--clerk")
    expect run_command(correction.replace("Wrong button", nothing)) == blank("--reason")
    expect run_command(correction.replace("Jo", "{nothing}J").replace("Wrong button", "?{nothing}"))
      == printed("Correction 1 is recorded.\n")

    for name in ["Eastmere Town Council", "Grace Lin"] {
      write_file("rules", example_rules.replace(name, nothing))
      expect run_command(corrected_report).stderr.ends_with("and not blank\n")
      write_file("rules", example_rules.replace(name, "{nothing}G"))
      expect run_command(corrected_report).exit_code == 0
    }
  })
}

test "a member can't be listed again with other spaces in their name" with scenarios {
  with_council(["Ada Okafor", "Dev Patel", `Dev\u00a0Patel`], unanimous, () => {
    expect run_command(plain_report) == failed(1, "rules: two members are named Dev\u{a0}Patel")
  })
}

test "a name that was pasted from a web page can be typed with an ordinary space" with scenarios {
  with_council(["Ada Okafor", "Ben Hartley", "Dev\u{a0}Patel"], unanimous, () => {
    expect run_command(correct("Dev Patel", "no")) == printed("Correction 1 is recorded.\n")
    report = run_command(corrected_report).stdout
    expect report.contains("\n    Dev\u{a0}Patel    yes\n")
    expect report.contains("Question 1: Dev\u{a0}Patel, from \"yes\" to \"no\"")
  })
}

test "a title can't add lines or escapes to the output" with scenarios {
  with_tool(() => {
    write_file("odd", console_file([motion(1, "a\n\u{1b}b"), :adjourned]))
    expect run_command("records odd").stdout.contains(": a\u{fffd}\u{fffd}b\n")
    expect run_command("report odd --rules rules").stdout.contains(": a\u{fffd}\u{fffd}b\n")
  })
}

test "an amendment's title can't add lines or escapes to the minutes" with scenarios {
  odd = amendment(2, 1, "a\n\u{1b}b")
  with_five(three_seated + [bridge, odd] + vote(2, [:yes]), () => {
    minutes = run_command(plain_minutes).stdout
    expect minutes.contains("\nQuestion 2: a\u{fffd}\u{fffd}b\n")
    expect minutes.contains("\n  Amended by question 2: a\u{fffd}\u{fffd}b\n")
  })
}
