// Takes generated meetings and rules from their files to the printed report, and compares all of it
// with a plain model's.
import ./fixtures { console_file }
import ./model { Model, Round, Setup }

// When a vote closes on several recused members' presses, their notes may come in any order. So
// this sorts those that end with the same record number.
fn comparable(report: Str) -> Text {
  lines = report.split('\n').list()
  runs = lines.chunks_by(line => line.cut_text("who is recused").1 else "")
  runs
    .flat_map(run => if run[0].contains("who is recused") { run.sorted() } else { copy run })
    .join("\n")
}

test "the whole report matches a plain model" (
  setup: Setup,
  rounds: List<Round>,
  is_cut_off: Bool,
) {
  plain = Model(setup, rounds, is_cut_off)
  council = rules.parse(setup.rules_file())
  held = meeting.reconstruct(console.decode(console_file(plain.events)).records, council)
  var output = ""
  write(held, none, none, council, piece => output.add(piece.utf8_lossy()))
  expect comparable(output) == comparable(plain.report())
}
