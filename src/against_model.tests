// Takes generated meetings, rules and corrections from their files to the printed report and
// minutes, whole and a question at a time, and compares all of them with a plain model's.
import ./console { Button }
import ./corrections { Correction }
import ./fixtures { console_file }
import ./meeting { Meeting }
import ./minutes
import ./model { Index, Model, Request, Round, Setup }
import ./report
import ./rules { Rules }

// When a vote closes on several recused members' presses, their notes may come in any order. So
// this sorts those that end with the same record number.
fn comparable(text: Str) -> Text {
  lines = text.split('\n').list()
  runs = lines.chunks_by(line => line.cut_text("who is recused").1 else "")
  runs
    .flat_map(run => if run[0].contains("who is recused") { run.sorted() } else { copy run })
    .join("\n")
}

fn correction_for(request: Request) -> Correction {
  Correction {
    meeting_sha256: "abc",
    recorded_at: Moment.epoch(),
    clerk: request.clerk.name,
    reason: request.reason.name,
    question: console.QuestionNumber(model.numbers[request.question]),
    member: model.initials[request.member].lower_ascii(),
    position: request.position,
  }
}

fn submit(edit file: List<u8>, correction: Correction, held: Meeting, council: Rules) -> Text {
  register = corrections.load(file, "abc", held, council.members)
  receipt = register.review(correction, held, council.members) catch _ { return "refused" }
  if not receipt.is_new { return "repeats {receipt.number}" }

  file = corrections.appended(file, correction)
  "added {receipt.number}"
}

fn expect_agreement(take plain: Model, requests: [Request]) {
  council = rules.parse(plain.setup.rules_file())
  records = console.decode(console_file(plain.events)).records
  held = meeting.reconstruct(records, council)
  var file = List<u8>(), output = ""
  for request in requests {
    answer = submit(edit file, correction_for(request), held, council)
    expected = plain.correct(request)
    expect answer == expected
  }

  register = corrections.load(file, "abc", held, council.members)
  report.write(held, none, register, council, piece => output.add(piece.utf8_lossy()))
  expect comparable(output) == comparable(plain.report())

  output.clear()
  minutes.write(records, held, none, register, council, piece => output.add(piece.utf8_lossy()))
  expect output == plain.minutes()
  for at, number in model.numbers {
    excerpt = minutes.excerpt(console.QuestionNumber(number), held, none, register, council)
    expect excerpt == plain.minute(Index(at))
  }

  // Corrections only add their own lines to the minutes.
  var uncorrected = ""
  empty = corrections.load([], "abc", held, council.members)
  minutes.write(records, held, none, empty, council, piece => uncorrected.add(piece.utf8_lossy()))
  expect without_corrections(output) == uncorrected.lines()
}

// Leaves out each correction and each result as corrected, with the lines that are indented under
// it.
fn without_corrections(text: Str) -> List<Str> {
  var kept = List<Str>(), is_in_correction = false
  for line in text.lines() {
    if not line.starts_with("    ") {
      is_in_correction = line.starts_with("  Correction ") or line.starts_with("  As corrected, ")
    }

    if not is_in_correction { kept.push(line) }
  }

  kept
}

test "the report, the minutes and each question's minute match a plain model" (
  setup: Setup,
  rounds: List<Round>,
  is_cut_off: Bool,
) {
  expect_agreement(Model(setup, rounds, is_cut_off), [])
}

test "a meeting matches the model when some members come late, or never" (
  setup: Setup,
  rounds: List<Round>,
  seated_count: Index,
) {
  expect_agreement(Model(setup, rounds, false, seated_count), [])
}

// Each one reads the whole file again, so a long list would be slow.
type Requests = List<Request> where it.size <= 8

test "corrections match a plain model, even if they're all sent twice" (
  setup: Setup,
  rounds: [Round; 4],
  requests: Requests,
) {
  expect_agreement(Model(setup, rounds, false), requests + requests)
}

// Few of the meetings above have several amendments that carry, so these have little else.
type Ballot = all_for | one_against | tied | three_walk_out | nobody_presses | abandoned

fn round_for(question: Index, ballot: Ballot) -> Round {
  buttons: [Button; 4] = match ballot {
    :one_against => [:yes, :yes, :yes, :no]
    :tied => [:yes, :yes, :no, :no]
    else => [:yes; 4]
  }

  round = Round {
    question,
    opening: if ballot is :nobody_presses { :no_seat } else { :four_seats(buttons) },
    during: [],
    is_abandoned: ballot is :abandoned,
    afterward: [],
  }

  if ballot is not :three_walk_out { return round }
  Round {
    ..round,
    opening: :one_seat(0, :yes),
    during: [:leaves(1), :leaves(2), :leaves(3)],
    afterward: [:sits(1, 1), :sits(2, 2), :sits(3, 3)],
  }
}

// The model looks through all the votes for each line, so a long list would be slow.
type Retakes = List<(Index, Ballot)> where it.size <= 24

test "amendments match the model, however they nest, are taken again and are corrected" (
  drawn: Setup,
  opening: [Ballot; 4],
  later: Retakes,
  requests: Requests,
) {
  // Each question but the first amends an earlier one. They're first put from the last one back.
  var setup = drawn
  for at in 1..4 { setup.items[at].back = 1 + setup.items[at].back % at }
  rounds = List.filled_by(4, at => round_for(Index(3 - at), opening[at]))
    + later.map(((question, ballot)) => round_for(question, ballot))
  expect_agreement(Model(setup, rounds, false), requests)
}
