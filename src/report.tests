// Takes generated meetings, rules and corrections from their files to the printed report and
// minutes, whole and a question at a time, and compares all of them with a plain model's.
import ./corrections { Correction }
import ./fixtures { console_file }
import ./minutes
import ./model { Index, Model, Request, Round, Setup }

// When a vote closes on several recused members' presses, their notes may come in any order. So
// this sorts those that end with the same record number.
fn comparable(report: Str) -> Text {
  lines = report.split('\n').list()
  runs = lines.chunks_by(line => line.cut_text("who is recused").1 else "")
  runs
    .flat_map(run => if run[0].contains("who is recused") { run.sorted() } else { copy run })
    .join("\n")
}

fn correction_for(request: Request) -> Correction {
  Correction {
    meeting_sha256: "abc",
    recorded_at: Moment.epoch(),
    clerk: request.clerk.name,
    reason: request.reason.name,
    question: console.QuestionNumber(model.numbers[request.question]),
    member: model.initials[request.member].lower_ascii(),
    position: request.position,
  }
}

fn submit(edit file: List<u8>, correction: Correction, held: Meeting, council: Rules) -> Text {
  register = corrections.load(file, "abc", held, council.members)
  receipt = register.review(correction, held, council.members) catch _ { return "refused" }
  if not receipt.is_new { return "repeats {receipt.number}" }

  file = corrections.appended(file, correction)
  "added {receipt.number}"
}

fn expect_agreement(take plain: Model, requests: [Request]) {
  council = rules.parse(plain.setup.rules_file())
  records = console.decode(console_file(plain.events)).records
  held = meeting.reconstruct(records, council)
  var file = List<u8>(), output = ""
  for request in requests {
    answer = submit(edit file, correction_for(request), held, council)
    expected = plain.correct(request)
    expect answer == expected
  }

  register = corrections.load(file, "abc", held, council.members)
  write(held, none, register, council, piece => output.add(piece.utf8_lossy()))
  expect comparable(output) == comparable(plain.report())

  output.clear()
  minutes.write(records, held, none, register, council, piece => output.add(piece.utf8_lossy()))
  expect output == plain.minutes()
  for at, number in model.numbers {
    excerpt = minutes.excerpt(console.QuestionNumber(number), held, none, register, council)
    expect excerpt == plain.minute(Index(at))
  }

  // Corrections only add their own lines to the minutes. No other line is indented twice.
  var uncorrected = ""
  empty = corrections.load([], "abc", held, council.members)
  minutes.write(records, held, none, empty, council, piece => uncorrected.add(piece.utf8_lossy()))
  added = ["  Correction ", "  As corrected, ", "    "]
  expect output.lines().filter(line => not added.any(start => line.starts_with(start)))
    == uncorrected.lines()
}

test "the whole report matches a plain model" (
  setup: Setup,
  rounds: List<Round>,
  is_cut_off: Bool,
) {
  expect_agreement(Model(setup, rounds, is_cut_off), [])
}

test "a meeting matches the model when some members come late, or never" (
  setup: Setup,
  rounds: List<Round>,
  seated_count: Index,
) {
  expect_agreement(Model(setup, rounds, false, seated_count), [])
}

// Each one reads the whole file again, so a long list would be slow.
type Requests = List<Request> where it.size <= 8

test "corrections match a plain model, even if they're all sent twice" (
  setup: Setup,
  rounds: [Round; 4],
  requests: Requests,
) {
  expect_agreement(Model(setup, rounds, false), requests + requests)
}
