// What a question's result has to be, for the claims of the report and the minutes. It has its own
// words and finds its own majority, so that a slip in theirs can't change it too.
import ./console { Question }
import ./meeting { Meeting }
import ./rules { Rules }
import ./tally

// The result comes from all of the meeting's votes, and the majority for the question's own kind.
pub spec fn result_of(question: Question, held: Meeting, council: Rules) -> Str {
  deciding = meeting.deciding_vote(held.votes, question.number)
    else return "NOT DECIDED, as no vote was completed"
  majority = council.majorities.get(question.kind) else return ""  // Such a meeting is refused.
  match tally.decide(deciding.roll_call, council.quorum, majority).outcome {
    :carried => "CARRIED"
    :lost => "LOST"
    :no_quorum => "NOT DECIDED, as there was no quorum"
  }
}
