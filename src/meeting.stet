// Replays the console's records, to find each vote and its roll call.
import ./agenda { Agenda }
import ./chamber { Chamber }
import ./console { Event, QuestionNumber, Record, Seat }
import ./history
import ./remarks { Remark }
import ./rules { Member, MemberIndex, Rules }
import ./tally { Position, RollCall }

// One opening of voting. The question and `is_empty` are all that's needed to search for the
// deciding vote, and that search is quicker with them outside the variant.
pub data Vote {
  question: QuestionNumber,
  is_empty: Bool,  // no button was pressed while it was open, not even one that isn't counted
  ending: Ending,
}

pub type Ending = closed(ClosedVote) | abandoned(UnclosedVote) | left_open(UnclosedVote)

pub data ClosedVote {
  at: Size,  // the index of the record that closed it
  time: Moment,
  roll_call: RollCall,
  departed: List<MemberIndex>,  // counted, but in no seat at the close, in the rules' order
  unidentified: List<Seat>,     // seats that pressed with no identified member, in rising order
}

pub data UnclosedVote {
  at: Size,  // the index of the record that abandoned it, or else of the last record
  time: Moment,
}

// Returns the index of the record that ended the vote, or else of the last record.
pub fn Vote.at(self) -> Size {
  // Claims call this too, so a slip here mustn't be able to change what they say of a closed vote.
  claim if @ending is :closed(vote) { result == vote.at }

  match @ending {
    :closed(vote) => vote.at
    :abandoned(vote) | :left_open(vote) => vote.at
  }
}

pub data Note { record_number: Int, time: Moment, remark: Remark }

pub data Meeting { began: Moment?, agenda: Agenda, votes: List<Vote>, notes: List<Note> }

// Something that the records can't mean. To go on would be to guess at who voted on what.
pub type Problem =
  | moved_twice(QuestionNumber)
  | not_moved(QuestionNumber)
  | still_open(QuestionNumber)
  | not_open(QuestionNumber)
  | unknown_kind(Text)

pub data BadRecord { record_number: Int, problem: Problem }

pub BadRecord is Shown {
  fn text(self) -> Text {
    "record {@record_number}: " + match @problem {
      :moved_twice(number) => "question {number} was already moved"
      :not_moved(number) => "question {number} hasn't been moved"
      :still_open(number) => "voting on question {number} is still open"
      :not_open(number) => "voting on question {number} isn't open"
      :unknown_kind(kind) => "the rules have no majority for questions of the kind \"{kind}\""
    }
  }
}

// Says that a vote's roll call, if it has one, is what the records show when voting closed.
spec fn Vote.is_faithful(self, records: [Record], members: [Member]) -> Bool {
  :closed(vote) = @ending else return true
  vote.at < records.size
    and records[vote.at].event == :closed(@question)
    and is_roll_call(vote.roll_call, @question, records[..vote.at], members)
    and are_departed(vote.departed, vote.roll_call, records[..vote.at], members)
    and are_unidentified(vote.unidentified, records[..vote.at], members)
    and @is_empty == not history.has_press(records[..vote.at])
}

spec fn is_roll_call(
  roll_call: [Position],
  question: QuestionNumber,
  before: [Record],
  members: [Member],
) -> Bool {
  roll_call.size == members.size and every member, position in roll_call {
    position.is_recused == history.is_recused(before, members, member, question)
      and position.button
        == (if position.is_recused { none } else { history.last_press(before, members, member) })
      and position.is_present
        == (position.button is not none or history.is_seated(before, members, member))
  }
}

spec fn are_departed(
  departed: [MemberIndex],
  roll_call: [Position],
  before: [Record],
  members: [Member],
) -> Bool {
  every member, position in roll_call {
    departed.has(member)
      == (position.button is not none and not history.is_seated(before, members, member))
  }
}

spec fn are_unidentified(seats: [Seat], before: [Record], members: [Member]) -> Bool {
  (every seat: Seat {
    seats.has(seat) == history.has_unidentified_press(before, members, seat)
  }) and every at in 1..seats.size { seats[at - 1] < seats[at] }
}

// Says that each close of voting has one roll call, and that the votes are in the records' order.
spec fn are_complete(votes: [Vote], records: [Record]) -> Bool {
  (every at, record in records {
    if record.event is :closed(_) {
      any vote in votes { vote.at() == at and vote.ending is :closed(_) }
    }
  })
    and every later in 0..votes.size {
      every earlier in 0..later { votes[earlier].at() < votes[later].at() }
    }
}

pub fn reconstruct(records: [Record], council: Rules) -> Meeting {
  // Every valid meeting is accepted. Any other is refused, at the first record that isn't allowed.
  claim never panics
  claim succeeds == history.is_valid(records, council)
  claim if fails BadRecord { record_number, .. } {
    1 <= record_number <= records.size
      and history.is_valid(records[..record_number - 1], council)
      and not history.is_valid(records[..record_number], council)
  }

  claim if succeeds { result.agenda.follows(records, council.members) }
  claim if succeeds {
    every vote in result.votes { vote.is_faithful(records, council.members) }
  }

  claim if succeeds { are_complete(result.votes, records) }

  var room = Chamber(), business = Agenda(), votes = List<Vote>(), notes = List<Note>()
  var open: QuestionNumber? = none, is_empty = true, unidentified = Set<Seat>()
  for at, record in records {
    invariant history.is_valid(records[..at], council)
    invariant open == history.open_question(records[..at])
    invariant is_empty == not history.has_press(records[..at])
    invariant every seat: Seat {
      unidentified.has(seat) == history.has_unidentified_press(records[..at], council.members, seat)
    }

    invariant room.follows(records[..at], council.members)
    invariant business.follows(records[..at], council.members)
    invariant are_complete(votes, records[..at]) and every vote in votes { vote.at() < at }
    invariant open is none or every vote in votes { vote.at() < at - 1 }
    invariant every vote in votes { vote.is_faithful(records, council.members) }

    if problem_with(record.event, business, open, council) is some(problem) {
      fail BadRecord { record_number: at + 1, problem }
    }

    for remark in remarks.about(record.event, open, room, business, council.members) {
      notes.push(Note { record_number: at + 1, time: record.time, remark })
    }

    match record.event {
      :opened(question) => {
        open = question
        is_empty = true
        unidentified = Set()
      }
      :pressed(seat, _) => {
        is_empty = false
        if room.occupant(seat) is none { unidentified.add(seat) }
      }
      :closed(question) => {
        roll_call = room.roll_call(council.members.size, business.recused_from(question))

        // Without this step, the proof takes a long search.
        prove is_roll_call(roll_call, question, records[..at], council.members)
        departed = room.departed(roll_call)
        prove are_departed(departed, roll_call, records[..at], council.members)
        seats = unidentified.keys().sorted()
        prove are_unidentified(seats, records[..at], council.members)
        closed = ClosedVote { at, time: record.time, roll_call, departed, unidentified: seats }
        votes.push(Vote { question, is_empty, ending: :closed(closed) })
        open = none
      }
      :abandoned(question) => {
        unclosed = UnclosedVote { at, time: record.time }
        votes.push(Vote { question, is_empty, ending: :abandoned(unclosed) })
        open = none
      }
      else => {}
    }

    room.apply(record.event, council.members)
    business.apply(record.event, council.members)
  }

  if open is some(question) {
    at = records.size - 1
    unclosed = UnclosedVote { at, time: records[at].time }
    votes.push(Vote { question, is_empty, ending: :left_open(unclosed) })
  }

  for edit note in notes { note.remark.settle(business) }
  Meeting { began: records.first()?.time, agenda: business, votes, notes }
}

fn problem_with(event: Event, business: Agenda, open: QuestionNumber?, council: Rules) -> Problem? {
  claim every records: List<Record> {
    if business.questions == history.questions(records) and open == history.open_question(records) {
      (result is none) == history.allows(records, event, council)
    }
  }

  match event {
    :moved(question) => {
      if business.has(question.number) { return :moved_twice(question.number) }
      if question.amends is some(amended) and not business.has(amended) {
        return :not_moved(amended)
      }

      if not council.majorities.has(question.kind) { return :unknown_kind(question.kind) }
    }
    :opened(number) => {
      if open is some(other) { return :still_open(other) }
      if not business.has(number) { return :not_moved(number) }
    }
    :closed(number) | :abandoned(number) => if open != number { return :not_open(number) }
    else => {}
  }

  none
}

fn Vote.closed_on(self, question: QuestionNumber) -> read ClosedVote? {
  if @question == question and @ending is :closed(vote) { vote } else { none }
}

// Returns the vote that decides a question. Of those on it that closed, that's the last one that
// isn't empty, or the last of all if they're all empty.
pub fn deciding_vote(votes: [Vote], question: QuestionNumber) -> read ClosedVote? {
  at = votes.find_last_where(each => each.closed_on(question) is not none and not each.is_empty)
    else votes.find_last_where(each => each.closed_on(question) is not none)
  votes[try at].closed_on(question)
}

// A question is decided by the roll call at the last record that closes voting on it after a press.
// If there's none, it's decided at the last that closes voting on it.
pub proof fn the_last_vote_with_a_press_decides(
  records: [Record],
  members: [Member],
  votes: [Vote],
  question: QuestionNumber,
) {
  require are_complete(votes, records)
  require every vote in votes { vote.is_faithful(records, members) }

  spec any_had_press = any at, record in records {
    record.event == :closed(question) and history.has_press(records[..at])
  }

  claim match deciding_vote(votes, question) {
    none => every record in records { record.event != :closed(question) }
    some(vote) => records[vote.at].event == :closed(question)
      and history.has_press(records[..vote.at]) == any_had_press
      and every later in vote.at + 1..records.size {
        if records[later].event == :closed(question) {
          any_had_press and not history.has_press(records[..later])
        }
      }
  }
}

// Once somebody has pressed a button in a vote that closed, only such a vote can overturn it.
pub proof fn an_empty_vote_overturns_nothing(
  records: [Record],
  members: [Member],
  votes: [Vote],
  question: QuestionNumber,
) {
  require are_complete(votes, records)
  require every vote in votes { vote.is_faithful(records, members) }

  claim every at, record in records {
    if record.event == :closed(question) and history.has_press(records[..at]) {
      deciding_vote(votes, question) is some(vote)
        and vote.at >= at
        and history.has_press(records[..vote.at])
    }
  }
}
