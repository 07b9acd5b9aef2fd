// Finds what a clerk should know that the roll calls don't show, such as presses that weren't
// counted.
import ./agenda { Agenda }
import ./chamber { Chamber }
import ./console { Button, Card, Event, QuestionNumber, Seat }
import ./rules { Member, MemberIndex, holder }

pub type Remark =
  | unknown_card(Seat, Card)
  | unidentified_press(Seat, Button, QuestionNumber)
  | press_outside_vote(Seat, Button)
  | recused_press(MemberIndex, QuestionNumber)
  | conflict(MemberIndex, QuestionNumber)
  | unidentified_conflict(Card, QuestionNumber)
  | conflict_without_question(MemberIndex, QuestionNumber)

// Takes the meeting as it was just before the event. `open` is the question that's being voted on.
pub fn about(
  event: Event,
  open: QuestionNumber?,
  room: Chamber,
  business: Agenda,
  members: [Member],
) -> List<Remark> {
  match event {
    :card_inserted(seat, card) if holder(members, card) is none => [:unknown_card(seat, card)]
    :pressed(seat, button) => {
      question = open else return [:press_outside_vote(seat, button)]
      if room.occupant(seat) is none { [:unidentified_press(seat, button, question)] } else { [] }
    }
    :conflict_declared(card, question) => {
      member = holder(members, card) else return [:unidentified_conflict(card, question)]
      [:conflict(member, question)]
    }
    :closed(question) => {
      pressers = business.recused_from(question).keys().filter(member => room.has_pressed(member))
      pressers.map(member => Remark.recused_press(member, question))
    }
    else => []
  }
}

// A conflict may come before its question, so only the final agenda shows that it had none.
pub fn Remark.settle(edit self, business: Agenda) {
  if self is :conflict(member, question) and not business.has(question) {
    self = :conflict_without_question(member, question)
  }
}

pub fn Remark.is_unapplied_conflict(self) -> Bool {
  self is :unidentified_conflict(_, _) | :conflict_without_question(_, _)
}

pub fn Remark.words(self, members: [Member]) -> Text {
  match self {
    :unknown_card(seat, card) => "Card {card} in seat {seat} belongs to no member"
    :unidentified_press(seat, button, question) => "Not counted: {button.name} on question {question} from seat {seat}, with no identified member"
    :press_outside_vote(seat, button) =>
      "Not counted: {button.name} from seat {seat}, with no vote open"
    :recused_press(member, question) =>
      "Not counted: a press on question {question} by {members[member].name}, who is recused"
    :conflict(member, question) =>
      "{members[member].name} declared a conflict on question {question}"
    :unidentified_conflict(card, question) =>
      "Not applied: a conflict on question {question} for card {card}, which belongs to no member"
    :conflict_without_question(member, question) => "Not applied: a conflict on question {question} for {members[member].name}, as these records have no such question"
  }
}
