// Puts a meeting's questions in the order of the minutes, each with its votes.
import ./console { Question }
import ./meeting { ClosedVote, Meeting, Vote }

// `votes` are all those on this question, and `decision` is the one that decides it.
pub data Item { question: Question, votes: List<Vote>, decision: ClosedVote? }

// Says that an item has its question's votes, and the one that decides it, if any does.
pub spec fn Item.is_faithful(self, votes: [Vote]) -> Bool {
  @votes == votes.filter(vote => vote.question == @question.number)
    and @decision == meeting.deciding_vote(votes, @question.number)
}

// Returns the questions in the order in which their deciding votes closed. The sort is stable, so
// those with no such vote end the list in the order that they were moved.
pub fn items(held: Meeting) -> List<Item> {
  claim is_permutation(result.map(item => item.question), held.agenda.questions)
  claim every item in result { item.is_faithful(held.votes) }
  claim every later, item in result {
    if item.decision is some(decision) {
      every earlier in result[..later] {
        earlier.decision is some(first) and first.at <= decision.at
      }
    }
  }

  votes_by_question = held.votes.group_by(vote => vote.question)
  var found = held.agenda.questions.map(
    question => item_for(question, votes_by_question.get(question.number) else [])
  )

  found.sort_by(item => (item.decision is none, item.decision?.at else 0))
  found
}

fn item_for(question: Question, votes: [Vote]) -> Item {
  claim result.question == question
  claim every all: List<Vote> {
    if votes == all.filter(vote => vote.question == question.number) { result.is_faithful(all) }
  } by {
    prove if votes == all.filter(vote => vote.question == question.number) {
      meeting.deciding_vote(votes, question.number) == meeting.deciding_vote(all, question.number)
    }
  }

  Item { question, votes, decision: meeting.deciding_vote(votes, question.number) }
}
