// Puts the console's records into words, just as they are, so that a clerk can check a roll call.
import printf
import ./console { Event, Record }
import ./wording { clock_time }

pub fn line(record_number: Int, record: Record) -> Text {
  "{record_number}".pad_start(5) + "  {clock_time(record.time)}  {describe(record.event)}\n"
}

fn describe(event: Event) -> Text {
  match event {
    :card_inserted(seat, card) => "seat {seat}: card {card} inserted"
    :card_removed(seat) => "seat {seat}: card removed"
    :pressed(seat, button) => "seat {seat}: {button.name} pressed"
    :moved(question) => {
      purpose = if question.amends is some(amended) { " to amend question {amended}" } else { "" }
      printf.replace_control_chars(
        "question {question.number}: moved{purpose} ({question.kind}): {question.title}"
      )
    }
    :conflict_declared(card, number) => "question {number}: conflict declared for card {card}"
    :opened(number) => "question {number}: voting opened"
    :closed(number) => "question {number}: voting closed"
    :abandoned(number) => "question {number}: vote abandoned"
    :adjourned => "meeting adjourned"
  }
}
