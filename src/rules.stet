// The council's members, and its rules for attendance and majorities, as the clerk writes them.
import json { Json }
import unicode
import ./console { Card, Question }
import ./threshold { Threshold }

// Text that can be printed as it is.
pub type Line = Text where is_line(it), "must be one line of text, and not blank"

fn is_line(text: Str) -> Bool {
  text.chars.any(c => not c.is_space()) and text.chars.all(c => not c.is_unsafe_to_print())
}

// A name or a reason, as someone gives it. Saved corrections only have to hold Lines, so that one
// which shows nothing can't make a whole file unreadable.
pub type VisibleLine = Line where is_visible(it), "must be one line of text, and not blank"

fn is_visible(text: Str) -> Bool {
  text.chars.any(c => not c.is_space() and not unicode.is_default_ignorable(c))
}

// A member may have several cards, such as a spare.
pub data Member { name: VisibleLine, cards: List<Card> }

// A member's place in the rules' list.
pub type MemberIndex = Size

// The quorum is a share of all the members. `counts_recused` says whether one who has declared a
// conflict, but is still seated, helps to make it up.
pub data Quorum { needs: Threshold, counts_recused: Bool }

// What a majority is a share of.
pub table Base     | words: Str {
  votes_cast       | "votes cast"
  present          | "members present and not recused"
  eligible_members | "members not recused"
  all_members      | "members"
}

pub data Majority { needs: Threshold, of: Base }

pub data Rules {
  council: VisibleLine,
  members: List<Member>,
  quorum: Quorum,
  majorities: Map<Text, Majority>,  // by the kind of question
}

Rules is Json

pub fn Rules.majority_for(self, question: Question) -> Majority {
  @majorities.get(question.kind) else panic("a meeting only has the kinds in its rules")
}

pub data InvalidRules { reason: Text }

// Two names are the same member's if they have the same key. It leaves out case, how an accent was
// typed, white space at either end, and how wide the spaces between words are.
pub fn name_key(name: Str) -> Text { unicode.name_key(unicode.words(name).join(" ")) }

// Says that no card or name could stand for two members.
pub spec fn are_distinct(members: [Member]) -> Bool {
  every later in 0..members.size {
    every earlier in 0..later {
      name_key(members[earlier].name) != name_key(members[later].name)
        and every card in members[later].cards { not members[earlier].cards.has(card) }
    }
  }
}

pub fn parse(file: [u8]) -> Rules {
  claim if succeeds { result.members.size > 0 and are_distinct(result.members) }

  // However names are compared, two that have the same words never stand for two members.
  claim if succeeds {
    every later, member in result.members {
      every other in result.members[..later] {
        unicode.words(other.name) != unicode.words(member.name)
      }
    }
  }

  rules = json.decode_strict<Rules>(file) catch e { fail InvalidRules { reason: "{e}" } }
  check_members(rules.members)
  rules
}

fn check_members(members: [Member]) {
  claim if succeeds { are_distinct(members) }

  if members.is_empty() { fail InvalidRules { reason: "the council has no members" } }

  var names = Set<Text>(), cards = Set<Card>()
  for at, member in members {
    invariant are_distinct(members[..at])
    invariant every seen in members[..at] {
      names.has(name_key(seen.name)) and every card in seen.cards { cards.has(card) }
    }

    if not names.add(name_key(member.name)) {
      fail InvalidRules { reason: "two members are named {member.name}" }
    }

    for done, card in member.cards {
      invariant every own in member.cards[..done] { cards.has(own) }
      invariant every seen in members[..at] {
        every other in seen.cards { cards.has(other) and not member.cards[..done].has(other) }
      }

      if not cards.add(card) { fail InvalidRules { reason: "card {card} is listed twice" } }
    }
  }
}

pub fn holder(members: [Member], card: Card) -> MemberIndex? {
  claim if result is some(index) { index < members.size and members[index].cards.has(card) }
  claim (result is none) == members.all(member => not member.cards.has(card))

  members.find_where(member => member.cards.has(card))
}
