// The clerks' corrections to one meeting. They have a file of their own, with a line of JSON for
// each.
import json { Json }
import unicode
import ./console { QuestionNumber }
import ./meeting { Meeting }
import ./rules { Line, Member, MemberIndex, name_key }
import ./tally { Position, RollCall }

// A clerk's statement of where a member really stood in the vote that decided a question.
pub data Correction {
  meeting_sha256: Text,  // of the console's file, since every meeting has a question 1
  recorded_at: Moment,
  clerk: Line,
  reason: Line,
  question: QuestionNumber,
  member: Line,
  position: Position,
}

Correction is Json { is_saved = true }

// A correction that fits the meeting. `was` is the member's position just before it.
pub data Entry { correction: Correction, member: MemberIndex, was: Position }

// `corrected` has its own copy of each roll call that's been corrected. The meeting's are left
// alone.
pub type Register {
  meeting_sha256: Text,
  pub readonly entries: List<Entry> = [],
  pub readonly corrected: Map<QuestionNumber, RollCall> = Map(),
}

// Where a member stands on a question: as their own latest correction on it says, or else as the
// console recorded in the deciding vote. This is none if there's no such vote, or no such member.
pub spec fn standing(
  entries: [Entry],
  held: Meeting,
  question: QuestionNumber,
  member: MemberIndex,
) -> Position? {
  last = entries.last() else {
    deciding = try meeting.deciding_vote(held.votes, question)
    return deciding.roll_call.get(member)
  }

  if last.correction.question == question and last.member == member {
    last.correction.position
  } else {
    standing(entries[..entries.size - 1], held, question, member)
  }
}

// Says that the corrected roll calls, and each entry's `was`, are what the entries make of this
// meeting.
pub spec fn Register.follows(self, held: Meeting) -> Bool {
  (every question: QuestionNumber {
    @corrected.has(question) == @entries.any(entry => entry.correction.question == question)
  })
    and (every question: QuestionNumber {
      every member: MemberIndex {
        if @corrected.get(question) is some(roll_call) {
          roll_call.get(member) == standing(@entries, held, question, member)
        }
      }
    })
    and every at, entry in @entries {
      standing(@entries[..at], held, entry.correction.question, entry.member) == entry.was
    }
}

// A correction changes only its own member on its own question, and the latest one stands.
pub proof fn the_latest_correction_stands(
  entries: [Entry],
  held: Meeting,
  question: QuestionNumber,
  member: MemberIndex,
) {
  spec own =
    entries.filter(entry => entry.correction.question == question and entry.member == member)
  claim standing(entries, held, question, member)
    == if own.last() is some(latest) {
      some(latest.correction.position)
    } else {
      standing([], held, question, member)
    }
}

spec fn Entry.is_for(self, meeting_sha256: Str, members: [Member]) -> Bool {
  @correction.meeting_sha256 == meeting_sha256
    and member_named(members, @correction.member) == @member
}

fn member_named(members: [Member], name: Str) -> MemberIndex? {
  claim if result is some(at) {
    at < members.size and name_key(members[at].name) == name_key(name)
  }

  claim if result is none {
    every member in members { name_key(member.name) != name_key(name) }
  }

  key = name_key(name)
  members.find_where(member => name_key(member.name) == key)
}

pub data Rejected { reason: Text }

// The lines that hold anything but spaces and tabs
spec fn written_lines(text: Str) -> [Str] {
  text.lines().filter(line => line.bytes.any(byte => byte != ' ' and byte != '\t'))
}

pub fn load(file: [u8], meeting_sha256: Str, held: Meeting, members: [Member]) -> Register {
  claim if succeeds { result.follows(held) }
  claim if succeeds {
    every entry in result.entries { entry.is_for(meeting_sha256, members) }
  }

  // Each line that isn't blank gives one entry, in order.
  claim if succeeds {
    file.utf8() is some(saved)
      and result.entries.size == written_lines(saved).size
      and every at, line in written_lines(saved) {
        json.decode_saved<Correction>(line) == result.entries[at].correction
      }
  }

  var register = Register { meeting_sha256 }
  text = file.utf8() else fail Rejected { reason: "this isn't a file of corrections" }
  lines = text.lines().filter(line => not line.bytes.all(byte => byte is ' ' | '\t'))
  for at, line in lines {
    invariant register.entries.size == at

    correction = json.decode_saved<Correction>(line) catch e {
      fail Rejected { reason: "correction {at + 1} can't be read: {e}" }
    }

    register.enter(correction, held, members) catch e {
      fail Rejected { reason: "correction {at + 1}: {e.reason}" }
    }
  }

  register
}

fn Register.enter(edit self, correction: Correction, held: Meeting, members: [Member]) {
  proved require @follows(held)
  claim @follows(held) and @meeting_sha256 == old @meeting_sha256
  claim succeeds
    == (correction.meeting_sha256 == @meeting_sha256
      and member_named(members, correction.member) is not none
      and meeting.deciding_vote(held.votes, correction.question) is not none)
  claim if succeeds {
    @entries.last() is some(entry)
      and @entries == old @entries + [entry]
      and entry.correction == correction
      and entry.is_for(@meeting_sha256, members)
  }

  if correction.meeting_sha256 != @meeting_sha256 {
    fail Rejected { reason: "it was made for another console file" }
  }

  member = member_named(members, correction.member)
    else fail Rejected { reason: "no member is named {correction.member}" }
  deciding = meeting.deciding_vote(held.votes, correction.question)
    else fail Rejected { reason: "no vote on question {correction.question} was completed" }

  edit roll_call = @corrected.get_or_insert(correction.question, deciding.roll_call)
  was = replace(edit roll_call[member], correction.position)
  @entries.push(Entry { correction, member, was })

  // Without these steps, the proof takes a long search.
  prove standing(old @entries, held, correction.question, member) == was
  prove every at in 0..@entries.size { @entries[..at] == (old @entries)[..at] }
  prove every question: QuestionNumber {
    every other: MemberIndex {
      standing(@entries, held, question, other)
        == if question == correction.question and other == member {
          some(correction.position)
        } else {
          standing(old @entries, held, question, other)
        }
    }
  }
}

pub data Receipt { number: Int, is_new: Bool }

// Decides whether a correction should be added. It's safe to submit one again, as after a crash.
pub fn Register.review(
  take self,
  correction: Correction,
  held: Meeting,
  members: [Member],
) -> Receipt {
  proved require @follows(held)

  spec earlier = old @entries
  spec named = member_named(members, correction.member)
  spec fits = correction.meeting_sha256 == old @meeting_sha256
    and named is not none
    and meeting.deciding_vote(held.votes, correction.question) is not none
  spec changes = named is some(member)
    and standing(earlier, held, correction.question, member) != correction.position
  spec previous = earlier.find_last_where(
    each => named == each.member and each.correction.question == correction.question
  )
  spec repeats = previous is some(at)
    and single_spaced(earlier[at].correction.clerk) == single_spaced(correction.clerk)
    and earlier[at].correction.reason == correction.reason

  // One that changes a position is added. One that doesn't is refused, unless it's a repeat.
  claim succeeds == (fits and (changes or repeats))
  claim if succeeds {
    result.is_new == changes
      and if changes { result.number == earlier.size + 1 } else { previous == result.number - 1 }
  }

  count = @entries.size
  @enter(correction, held, members)
  entry = @entries[count]
  if entry.was != correction.position { return Receipt { number: count + 1, is_new: true } }

  latest = @entries[..count].find_last_where(
    each => each.member == entry.member and each.correction.question == correction.question
  )
  if latest is some(at) and @entries[at].correction.has_same_grounds(correction) {
    return Receipt { number: at + 1, is_new: false }
  }

  fail Rejected {
    reason: "{correction.member} is already recorded as \"{entry.was.words}\" on question {correction.question}",
  }
}

fn Correction.has_same_grounds(self, other: Correction) -> Bool {
  single_spaced(@clerk) == single_spaced(other.clerk) and @reason == other.reason
}

// Makes each run of white space inside a name one ordinary space, and leaves its ends alone.
fn single_spaced(name: Str) -> Text {
  (before, _) = unicode.split_prefix_where(name, c => c.is_space())
  (_, after) = unicode.split_suffix_where(name, c => c.is_space())
  "{before}{unicode.words(name).join(" ")}{after}"
}

pub fn appended(file: [u8], correction: Correction) -> List<u8> {
  // Every byte of the earlier corrections stays as it was.
  claim result.size > file.size and result[..file.size] == file

  // An editor may save an empty file as just a byte order mark, which isn't an unfinished line.
  lines = file.strip_prefix("\u{feff}") else file
  var longer = copy file
  if lines.last() is some(last) and last != '\n' { longer.push('\n') }
  longer.extend(json.encode(correction))
  longer.push('\n')
  longer
}
