// Finds each question's amendments, and judges which of them stood when it was decided.
part proofs/amendments

import ./console { QuestionNumber }
import ./meeting { Meeting }
import ./proceedings { Item }
import ./results
import ./rules { Rules }
import ./tally

pub type Amendments { by_what_they_amend: Map<QuestionNumber?, List<Item>> }

pub fn Amendments.new(ordered: [Item]) -> Amendments {
  all = ordered.filter(item => item.question.amends is not none)
  Amendments { by_what_they_amend: all.group_by(item => item.question.amends) }
}

// Returns a question's direct amendments, in the order of the minutes.
pub fn Amendments.to(self, number: QuestionNumber) -> [Item] {
  @by_what_they_amend.get(number) else []
}

// Returns those that a question is "Amended by", which stood as carried when it was decided. If it
// never was, it's those that did at the end.
pub fn Amendments.that_stood(self, item: Item, council: Rules) -> List<Item> {
  @to(item.question.number).filter(each => stood_as_carried(each, item.decision?.at, council))
}

// Judges only by the votes that ended before the record at `close`, or by all if there's none.
fn stood_as_carried(amendment: Item, close: Size?, council: Rules) -> Bool {
  earlier = amendment.votes.filter(vote => if close is some(at) { vote.at() < at } else { true })
  deciding = meeting.deciding_vote(earlier, amendment.question.number) else return false
  tally.for_question(deciding.roll_call, amendment.question, council).outcome is :carried
}
