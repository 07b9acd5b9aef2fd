// Reads the voting console's binary file, which FORMAT.md describes.
import crc
import cursor

const magic = "CVF1"

pub type Seat = distinct u16
pub type Card = distinct u32
pub type QuestionNumber = distinct u16
pub type Button = yes | no | abstain

// A motion, or an amendment to another question. Its kind names a majority in the council's rules.
pub data Question { number: QuestionNumber, amends: QuestionNumber?, kind: Text, title: Text }

pub type Event =
  | card_inserted(Seat, Card)
  | card_removed(Seat)
  | pressed(Seat, Button)
  | moved(Question)
  | conflict_declared(Card, QuestionNumber)
  | opened(QuestionNumber)
  | closed(QuestionNumber)
  | abandoned(QuestionNumber)
  | adjourned

// The time is what the chamber's clock showed, held as if that were UTC. It's only for printing,
// since a clock can be set back. The order of the records says what came first.
pub data Record { time: Moment, event: Event }

pub table Flaw | message: Str {
  cut_short    | "the file ends inside this record"
  bad_checksum | "the checksum is wrong"
  malformed    | "this isn't a record that the console writes"
  unfinished   | "the file ends before the meeting is adjourned"
  overrun      | "the file goes on after the meeting is adjourned"
}

pub data Damage { record_number: Int, offset: Size, flaw: Flaw }

pub Damage is Shown {
  fn text(self) -> Text {
    "record {@record_number}, at byte {@offset}: {@flaw.message}"
  }
}

// The records that come before the first damage, if there is any.
pub data Recording { records: List<Record>, damage: Damage? }

pub data NotAConsoleFile {}

pub fn decode(file: [u8]) -> Recording {
  if not file.starts_with(magic) { fail NotAConsoleFile {} }

  var records = List<Record>(), offset: Size = magic.size, checksum: u32 = 0
  while not is_adjourned(records) {
    if offset == file.size { return damaged(records, offset, :unfinished) }
    frame = read_frame(file[offset..], checksum) catch flaw {
      return damaged(records, offset, flaw)
    }

    records.push(frame.record)
    offset += frame.size
    checksum = frame.checksum
  }

  if offset < file.size { return damaged(records, offset, :overrun) }
  Recording { records, damage: none }
}

fn is_adjourned(records: [Record]) -> Bool {
  records.last() is some(last) and last.event is :adjourned
}

fn damaged(take records: List<Record>, offset: Size, flaw: Flaw) -> Recording {
  damage = Damage { record_number: records.size + 1, offset, flaw }
  Recording { records, damage }
}

data Frame { record: Record, size: Size, checksum: u32 }

fn read_frame(bytes: [u8], last_checksum: u32) -> Frame {
  var input = cursor.new(bytes)
  {
    body_size = input.be16()
    code = input.u8()
    time = Moment.from_seconds(input.be32())
    body = input.bytes(body_size)
    checksum = crc.crc32(last_checksum, bytes[..input.position()])
    if input.be32() != checksum { fail Flaw.bad_checksum }

    event = read_event(code, body) catch cursor.Error(_) { fail Flaw.malformed }
    Frame { record: Record { time, event }, size: input.position(), checksum }
  } catch cursor.Error(_) {
    fail Flaw.cut_short
  }
}

fn read_event(code: u8, bytes: [u8]) -> Event {
  var body = cursor.new(bytes)
  event: Event = match code {
    1 => :card_inserted(Seat(body.be16()), Card(body.be32()))
    2 => :card_removed(Seat(body.be16()))
    3 => :pressed(Seat(body.be16()), button_of(body.u8()) else fail Flaw.malformed)
    4 => :moved(read_question(edit body, is_amendment: false))
    5 => :moved(read_question(edit body, is_amendment: true))
    6 => :conflict_declared(Card(body.be32()), QuestionNumber(body.be16()))
    7 => :opened(QuestionNumber(body.be16()))
    8 => :closed(QuestionNumber(body.be16()))
    9 => :abandoned(QuestionNumber(body.be16()))
    10 => :adjourned
    else => fail Flaw.malformed
  }

  if not body.is_at_end() { fail Flaw.malformed }
  event
}

table button_of(code: u8) -> Button? {
  1    => :yes
  2    => :no
  3    => :abstain
  else => none
}

fn read_question(edit body: cursor.Cursor, is_amendment: Bool) -> Question {
  number = QuestionNumber(body.be16())
  amends: QuestionNumber? = if is_amendment { QuestionNumber(body.be16()) } else { none }
  kind_size = body.u8()
  kind = body.bytes(kind_size).utf8() else fail Flaw.malformed
  title = body.bytes(body.remaining()).utf8() else fail Flaw.malformed
  Question { number, amends, kind, title }
}
