// The clerks' corrections to one meeting. They have a file of their own, with a line of JSON for
// each.
import json { Json }
import unicode
import ./console { QuestionNumber }
import ./meeting { Meeting }
import ./rules { Line, Member, MemberIndex }
import ./tally { Position, RollCall }

// A clerk's statement of where a member really stood in the vote that decided a question.
pub data Correction {
  meeting_sha256: Text,  // of the console's file, since every meeting has a question 1
  recorded_at: Moment,
  clerk: Line,
  reason: Line,
  question: QuestionNumber,
  member: Line,
  position: Position,
}

Correction is Json { is_saved = true }

// A correction that fits the meeting. `was` is the member's position just before it.
pub data Entry { correction: Correction, member: MemberIndex, was: Position }

// `corrected` has its own copy of each roll call that's been corrected. The meeting's are left
// alone.
pub type Register {
  meeting_sha256: Text,
  pub readonly entries: List<Entry> = [],
  pub readonly corrected: Map<QuestionNumber, RollCall> = Map(),
}

pub data Rejected { reason: Text }

pub fn load(file: [u8], meeting_sha256: Str, held: Meeting, members: [Member]) -> Register {
  var register = Register { meeting_sha256 }
  text = file.utf8() else fail Rejected { reason: "this isn't a file of corrections" }
  for at, line in text.lines() {
    correction = json.decode_saved<Correction>(line) catch e {
      fail Rejected { reason: "correction {at + 1} can't be read: {e}" }
    }

    register.enter(correction, held, members) catch e {
      fail Rejected { reason: "correction {at + 1}: {e.reason}" }
    }
  }

  register
}

fn Register.enter(edit self, correction: Correction, held: Meeting, members: [Member]) {
  if correction.meeting_sha256 != @meeting_sha256 {
    fail Rejected { reason: "it was made for another console file" }
  }

  name = unicode.name_key(correction.member)
  member = members.find_where(each => unicode.name_key(each.name) == name)
    else fail Rejected { reason: "no member is named {correction.member}" }
  some(:closed(recorded)) = meeting.deciding_vote(held.votes, correction.question)?.ending
    else fail Rejected { reason: "no vote on question {correction.question} was completed" }

  edit roll_call = @corrected.get_or_insert(correction.question, recorded)
  was = replace(edit roll_call[member], correction.position)
  @entries.push(Entry { correction, member, was })
}

pub data Receipt { number: Int, is_new: Bool }

// Decides whether a correction should be added. It's safe to submit one again, as after a crash.
pub fn Register.review(
  take self,
  correction: Correction,
  held: Meeting,
  members: [Member],
) -> Receipt {
  count = @entries.size
  @enter(correction, held, members)
  entry = @entries[count]
  if entry.was != correction.position { return Receipt { number: count + 1, is_new: true } }

  latest = @entries[..count].find_last_where(
    each => each.member == entry.member and each.correction.question == correction.question
  )
  if latest is some(at) and @entries[at].correction.has_same_grounds(correction) {
    return Receipt { number: at + 1, is_new: false }
  }

  fail Rejected {
    reason: "{correction.member} is already recorded as \"{entry.was.words}\" on question {correction.question}",
  }
}

fn Correction.has_same_grounds(self, other: Correction) -> Bool {
  @clerk == other.clerk and @reason == other.reason
}

pub fn appended(file: [u8], correction: Correction) -> List<u8> {
  // Every byte of the earlier corrections stays as it was.
  claim result.size > file.size and result[..file.size] == file

  // An editor may save an empty file as just a byte order mark, which isn't an unfinished line.
  lines = file.strip_prefix("\u{feff}") else file
  var longer = copy file
  if lines.last() is some(last) and last != '\n' { longer.push('\n') }
  longer.extend(json.encode(correction))
  longer.push('\n')
  longer
}
