// What a question's result has to be, for the claims of the report and the minutes. These terms
// have their own words and find their own majority, so that a slip in the code can't change them
// too.
import ./console { Question }
import ./meeting { Meeting }
import ./rules { Rules }
import ./tally

// The result comes from all of the meeting's votes, and the majority for the question's own kind.
pub spec fn result_of(question: Question, held: Meeting, council: Rules) -> Str {
  deciding = meeting.deciding_vote(held.votes, question.number)
    else return "NOT DECIDED, as no vote was completed"
  majority = council.majorities.get(question.kind) else return ""  // Such a meeting is refused.
  match tally.decide(deciding.roll_call, council.quorum, majority).outcome {
    :carried => "CARRIED"
    :lost => "LOST"
    :no_quorum => "NOT DECIDED, as there was no quorum"
  }
}

// Says that the report would give an amendment as CARRIED if it had only the votes before the one
// that decides `amended`, or all of them if none does.
pub spec fn had_carried(
  amendment: Question,
  amended: Question,
  held: Meeting,
  council: Rules,
) -> Bool {
  deciding = meeting.deciding_vote(held.votes, amended.number)
  votes = held.votes.filter(vote => if deciding is some(last) { vote.at() < last.at } else { true })
  result_of(amendment, Meeting { ..held, votes }, council) == "CARRIED"
}
