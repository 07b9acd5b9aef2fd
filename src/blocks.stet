// Writes a question's block, which is all that the minutes say of that question.
import printf
import ./amendments { Amendments }
import ./console { Question, QuestionNumber, Seat }
import ./corrections { Entry, Register }
import ./meeting { Meeting }
import ./proceedings { Item }
import ./results
import ./rules { MemberIndex, Rules }
import ./tally { Outcome, Position }
import ./wording { clock_time }

// What the blocks are written from. The amendments and corrections are grouped once, so that no
// block has to search the whole meeting for its own.
pub type Sources {
  pub readonly held: read Meeting,
  register: read Register?,
  council: read Rules,
  amendments: Amendments,
  entries_on: EntriesByQuestion,
}

// A correction, with the number that it has in the report
data NumberedEntry { number: Int, entry: read Entry }

type EntriesByQuestion = Map<QuestionNumber, List<NumberedEntry>>

pub fn Sources.new(ordered: [Item], held: Meeting, register: Register?, council: Rules) -> Sources {
  Sources {
    held,
    register,
    council,
    amendments: Amendments(ordered),
    entries_on: entries_by_question(register),
  }
}

fn entries_by_question(register: Register?) -> EntriesByQuestion {
  var found = EntriesByQuestion()
  kept = register else return found
  for at, entry in kept.entries {
    found.get_or_insert(entry.correction.question, []).push(NumberedEntry { number: at + 1, entry })
  }

  found
}

// Says that a block is headed by a question's number, and has that question's result.
pub spec fn gives_result(block: Str, question: Question, held: Meeting, council: Rules) -> Bool {
  block.starts_with("\nQuestion {question.number}: ")
    and block.contains("  Result: " + results.result_of(question, held, council))
}

spec fn shows_presses(block: Str, seats: [Seat]) -> Bool {
  every seat in seats {
    block.contains("  Not counted: a press from seat {seat}, with no identified member\n")
  }
}

// The block begins with a blank line.
pub fn question_block(item: Item, sources: Sources) -> Text {
  proved require item.is_faithful(sources.held.votes)
  claim gives_result(result, item.question, sources.held, sources.council)
  claim if item.decision is some(decision) { shows_presses(result, decision.unidentified) }

  number = item.question.number
  council = sources.council
  var text =
    as_recorded(item, amendment_lines(item, sources.amendments, council), sources.held, council)
  kept = sources.register else return text

  for own in sources.entries_on.get(number) else [] {
    text.add(wording.correction_lines(own.number, own.entry, council))
  }

  text.add(as_corrected(item, kept, council))
  text + corrected_amendments(sources.amendments.to(number), kept, council)
}

// ## As it was recorded

fn as_recorded(item: Item, amended_by: Str, held: Meeting, council: Rules) -> Text {
  proved require item.is_faithful(held.votes)
  claim gives_result(result, item.question, held, council)
  claim if item.decision is some(decision) { shows_presses(result, decision.unidentified) }

  question = item.question
  heading = wording.question_heading(question, council) + amended_by
  decision = item.decision else return heading + "  Result: {wording.no_vote_completed}\n"

  counted = tally.for_question(decision.roll_call, question, council)
  recused = held.agenda.recused_from(question.number)
  vote_number = item.votes.count(vote => vote.at() <= decision.at)
  result_words = "  Result: " + wording.outcome_words(counted.outcome)
  prove result_words == "  Result: " + results.result_of(question, held, council)
  heading
    + result_words
    + " (vote {vote_number} of {item.votes.size}, closed at {clock_time(decision.time)})\n"
    + groups(decision.roll_call, council, "  ")
    + wording.quorum_and_majority(counted, "  ")
    + wording.late_conflicts(decision.roll_call, recused, council, "  ")
    + wording.departures(decision.departed, council, "  ")
    + lost_presses(decision.unidentified)
}

fn amendment_lines(item: Item, amendments: Amendments, council: Rules) -> Text {
  var text = ""
  for amendment in amendments.that_stood(item, council) {
    number = amendment.question.number
    title = printf.replace_control_chars(amendment.question.title)
    text.add("  Amended by question {number}: {title}\n")
    for inner in amendments.that_stood(amendment, council) {
      text.add("    Question {number} was itself amended by question {inner.question.number}\n")
    }

    if item.decision is some(own) and amendment.decision is some(last) and last.at > own.at {
      verdict = wording.verdict_of(last.roll_call, amendment.question, council)
      text.add("    Question {number} was taken again later: {verdict}\n")
    }
  }

  text
}

fn lost_presses(seats: [Seat]) -> Text {
  claim shows_presses(result, seats)

  var text = ""
  for seat in seats {
    text.add("  Not counted: a press from seat {seat}, with no identified member\n")
  }

  text
}

// ## As corrected

fn as_corrected(item: Item, kept: Register, council: Rules) -> Text {
  roll_call = kept.corrected.get(item.question.number) else return ""
  counted = tally.for_question(roll_call, item.question, council)
  comparison = if changed_outcome(item, kept, council) is none { "the same" } else { "DIFFERENT" }
  "  As corrected, the result would be {comparison}: {wording.outcome_words(counted.outcome)}\n"
    + groups(roll_call, council, "    ")
    + wording.quorum_and_majority(counted, "    ")
}

fn corrected_amendments(direct: [Item], kept: Register, council: Rules) -> Text {
  var text = ""
  for amendment in direct {
    outcome = changed_outcome(amendment, kept, council) else continue
    text.add("  As corrected, the result of amendment {amendment.question.number} ")
    text.add("would be DIFFERENT: {wording.outcome_words(outcome)}\n")
  }

  text
}

// Returns the outcome as corrected, if it isn't the one that was recorded.
fn changed_outcome(item: Item, kept: Register, council: Rules) -> Outcome? {
  corrected =
    tally.for_question(try kept.corrected.get(item.question.number), item.question, council).outcome
  recorded = tally.for_question((try item.decision).roll_call, item.question, council).outcome
  if corrected == recorded { none } else { corrected }
}

// ## The groups of a roll call

fn groups(roll_call: [Position], council: Rules, indent: Str) -> Text {
  var text = ""
  for position in Position.all {
    text.add(group(indent + label_of(position), members_at(position, roll_call), council))
  }

  text
}

fn members_at(position: Position, roll_call: [Position]) -> List<MemberIndex> {
  claim every member, own in roll_call {
    result.count(listed => listed == member) == if own == position { 1 } else { 0 }
  }

  var members = List<MemberIndex>()
  for member, own in roll_call {
    invariant every listed in members { listed < member }

    if own == position { members.push(member) }
  }

  members
}

table label_of(position: Position) -> Str {
  :yes            => "For"
  :no             => "Against"
  :abstain        => "Abstained"
  :not_voting     => "Not voting"
  :recused        => "Recused"
  :recused_absent => "Recused and absent"
  :absent         => "Absent"
}

// Returns a line that names these members, or nothing if there are none.
pub fn group(label: Str, members: [MemberIndex], council: Rules) -> Text {
  if members.is_empty() { return "" }

  names = members.map(member => council.members[member].name)
  "{label} ({members.size}): {names.join("; ")}\n"
}
