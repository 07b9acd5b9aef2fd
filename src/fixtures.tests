// Helpers that the tests share: short ways to write events, and a console that records them.
import crc
import ./console { Button, Card, Event, Question, QuestionNumber, Record, Seat }
import ./rules { Rules }

// Its seven members hold the cards 101 to 107, and the first also holds 201.
pub const example_rules: [u8] = embed "../examples/rules.json"

pub fn council() -> Rules {
  rules.parse(example_rules) catch _ { panic("the example is valid") }
}

pub fn sit(seat: u16, card: u32) -> Event { :card_inserted(Seat(seat), Card(card)) }
pub fn leave(seat: u16) -> Event { :card_removed(Seat(seat)) }
pub fn press(seat: u16, button: Button) -> Event { :pressed(Seat(seat), button) }
pub fn open(number: u16) -> Event { :opened(QuestionNumber(number)) }
pub fn close(number: u16) -> Event { :closed(QuestionNumber(number)) }
pub fn abandon(number: u16) -> Event { :abandoned(QuestionNumber(number)) }

pub fn declare(card: u32, number: u16) -> Event {
  :conflict_declared(Card(card), QuestionNumber(number))
}

pub fn motion(number: u16, title: Str = "A motion", kind: Str = "ordinary") -> Event {
  :moved(Question { number: QuestionNumber(number), amends: none, kind, title })
}

pub fn amendment(number: u16, amends: u16, title: Str = "An amendment") -> Event {
  :moved(Question {
    number: QuestionNumber(number),
    amends: QuestionNumber(amends),
    kind: "ordinary",
    title,
  })
}

const start_seconds: u32 = 1_799_175_600  // 2027-01-05 19:00:00

// Puts the events ten seconds apart.
pub fn timed(events: [Event]) -> List<Record> {
  List.filled_by(events.size, at => Record {
    time: Moment.from_seconds(start_seconds + 10 * at),
    event: events[at],
  })
}

// Writes a file whose records have these types and bodies.
pub fn framed(bodies: [(u8, List<u8>)]) -> List<u8> {
  var file = copy "CVF1".bytes, covered = List<u8>()
  for at, (code, body) in bodies {
    record =
      concat([u16(body.size).be_bytes(), [code], u32(start_seconds + 10 * at).be_bytes(), body])
    covered.extend(record)
    file.extend(record)
    file.put_be32(crc.crc32(0, covered))
  }

  file
}

pub fn console_file(events: [Event]) -> List<u8> { framed(events.map(event => encoded(event))) }

fn encoded(event: Event) -> (u8, List<u8>) {
  match event {
    :card_inserted(seat, card) => (1, concat([u16(seat).be_bytes(), u32(card).be_bytes()]))
    :card_removed(seat) => (2, concat([u16(seat).be_bytes()]))
    :pressed(seat, button) => (3, concat([u16(seat).be_bytes(), [u8(Int(button) + 1)]]))
    :moved(question) => {
      number = u16(question.number).be_bytes()
      wording = concat([[u8(question.kind.size)], question.kind, question.title])
      amended = question.amends else return (4, concat([number, wording]))
      (5, concat([number, u16(amended).be_bytes(), wording]))
    }
    :conflict_declared(card, number) => (6, concat([u32(card).be_bytes(), u16(number).be_bytes()]))
    :opened(number) => (7, concat([u16(number).be_bytes()]))
    :closed(number) => (8, concat([u16(number).be_bytes()]))
    :abandoned(number) => (9, concat([u16(number).be_bytes()]))
    :adjourned => (10, [])
  }
}

// All of Unicode's white space that a line of text may hold
const spaces: List<Char> = (
  " \u{a0}\u{1680}\u{2000}\u{2001}\u{2002}\u{2003}\u{2004}\u{2005}\u{2006}\u{2007}\u{2008}"
    + "\u{2009}\u{200a}\u{202f}\u{205f}\u{3000}"
).char_list()

pub type Space = Int where 0 <= it < spaces.size
pub type Gap = List<Space> where it.size > 0

// Writes a name of three words, with these runs of white space between them.
pub fn spaced(words: [Str; 3], gaps: [Gap; 2]) -> Text {
  runs = gaps.map(gap => gap.map(at => "{spaces[at]}").join(""))
  "{words[0]}{runs[0]}{words[1]}{runs[1]}{words[2]}"
}
