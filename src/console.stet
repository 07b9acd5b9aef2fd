// Reads the voting console's binary file, which FORMAT.md describes.
import crc
import cursor
import ./layout

const magic = "CVF1"

pub type Seat = distinct u16
pub type Card = distinct u32
pub type QuestionNumber = distinct u16
pub type Button = yes | no | abstain

// A motion, or an amendment to another question. Its kind names a majority in the council's rules.
pub data Question { number: QuestionNumber, amends: QuestionNumber?, kind: Text, title: Text }

pub type Event =
  | card_inserted(Seat, Card)
  | card_removed(Seat)
  | pressed(Seat, Button)
  | moved(Question)
  | conflict_declared(Card, QuestionNumber)
  | opened(QuestionNumber)
  | closed(QuestionNumber)
  | abandoned(QuestionNumber)
  | adjourned

// The time is what the chamber's clock showed, held as if that were UTC. It's only for printing,
// since a clock can be set back. The order of the records says what came first.
pub data Record { time: Moment, event: Event }

pub table Flaw | message: Str {
  cut_short    | "the file ends inside this record"
  bad_checksum | "the checksum is wrong"
  malformed    | "this isn't a record that the console writes"
  unfinished   | "the file ends before the meeting is adjourned"
  overrun      | "the file goes on after the meeting is adjourned"
}

pub data Damage { record_number: Int, offset: Size, flaw: Flaw }

pub Damage is Shown {
  fn text(self) -> Text {
    "record {@record_number}, at byte {@offset}: {@flaw.message}"
  }
}

// The records that come before the first damage, if there is any.
pub data Recording { records: List<Record>, damage: Damage? }

pub data NotAConsoleFile {}

// Says that the console could have written these records. It writes none after the adjournment.
pub spec fn are_writable(records: [Record]) -> Bool {
  every at, record in records {
    layout.fits(record) and (record.event is not :adjourned or at == records.size - 1)
  }
}

pub fn decode(file: [u8]) -> Recording {
  claim never panics
  claim terminates
  claim succeeds == file.starts_with("CVF1")

  // No record is made up, changed or skipped: writing them out again gives the start of the file.
  claim if succeeds {
    are_writable(result.records) and layout.file_of(result.records).is_prefix_of(file)
  }

  // A file is only taken as whole if that's all of it, and the last record is the adjournment.
  claim if succeeds {
    (result.damage is none)
      == (layout.file_of(result.records) == file
        and result.records.last()?.event is some(:adjourned))
  }

  claim if succeeds and result.damage is some(damage) {
    damage.record_number == result.records.size + 1
      and damage.offset == layout.file_of(result.records).size
  }

  // Every intact record before the damage is read, whatever follows it.
  claim every written: List<Record> {
    if are_writable(written) and layout.file_of(written).is_prefix_of(file) {
      succeeds and written.is_prefix_of(result.records)
    }
  }

  if not file.starts_with(magic) { fail NotAConsoleFile {} }

  var records = List<Record>(), offset: Size = magic.size, checksum: u32 = 0
  while not is_adjourned(records) {
    invariant offset <= file.size and file[..offset] == layout.file_of(records)
    invariant checksum == layout.checksum_of(records)
    invariant are_writable(records)  // Without this, the proof takes a long search.
    invariant every written: List<Record> {
      if are_writable(written) and layout.file_of(written).is_prefix_of(file) {
        written.is_prefix_of(records) or records.is_prefix_of(written)
      }
    }

    // If an intact record comes next, `read_frame` will find it.
    prove every written: List<Record> {
      if are_writable(written)
          and layout.file_of(written).is_prefix_of(file)
          and written.size > records.size {
        layout.fits(written[records.size])
          and layout.frame_of(written[records.size], checksum).is_prefix_of(file[offset..])
      }
    } by {
      layout.frame_comes_next(written, records.size, file)
    }

    if offset == file.size { return damaged(records, offset, :unfinished) }
    frame = read_frame(file[offset..], checksum) catch flaw {
      return damaged(records, offset, flaw)
    }

    records.push(frame.record)
    offset += frame.size
    checksum = frame.checksum
  }

  if offset < file.size { return damaged(records, offset, :overrun) }
  Recording { records, damage: none }
}

// Whatever the console writes, up to an adjournment, is read back in full.
pub proof fn a_whole_file_reads_back(records: [Record], file: [u8]) {
  require are_writable(records) and records.last()?.event is some(:adjourned)
  require file == layout.file_of(records)

  claim decode(file).records == records and decode(file).damage is none
}

// A whole file is no longer taken as whole once it's been cut anywhere, or added to.
pub proof fn a_cut_is_noticed(file: [u8], size: Size) {
  require 4 <= size < file.size and file.starts_with("CVF1")

  claim decode(file).damage is not none or decode(file[..size]).damage is not none
}

fn is_adjourned(records: [Record]) -> Bool {
  records.last() is some(last) and last.event is :adjourned
}

fn damaged(take records: List<Record>, offset: Size, flaw: Flaw) -> Recording {
  damage = Damage { record_number: records.size + 1, offset, flaw }
  Recording { records, damage }
}

data Frame { record: Record, size: Size, checksum: u32 }

fn read_frame(bytes: [u8], last_checksum: u32) -> Frame {
  claim if succeeds { layout.fits(result.record) }
  claim if succeeds {
    result.checksum == crc.crc32_of(last_checksum, layout.fields_of(result.record))
  }

  claim if succeeds {
    result.size <= bytes.size
      and bytes[..result.size] == layout.frame_of(result.record, last_checksum)
  }

  claim every record: Record {
    if layout.fits(record) and layout.frame_of(record, last_checksum).is_prefix_of(bytes) {
      succeeds and result.record == record
    }
  }

  var input = cursor.new(bytes)
  {
    body_size = input.be16()
    code = input.u8()
    time = Moment.from_seconds(input.be32())
    body = input.bytes(body_size)
    checksum = crc.crc32(last_checksum, bytes[..input.position()])
    if input.be32() != checksum { fail Flaw.bad_checksum }

    event = read_event(code, body) catch cursor.Error(_) { fail Flaw.malformed }

    // The bytes that were read are those that the console would write for this record.
    spec end = 7 + Int(body_size)
    proof layout.number_writes_back(bytes[..2], body.size)
    proof layout.number_writes_back(bytes[3..7], time.seconds())
    prove bytes[..end] == bytes[..2] + [code] + bytes[3..7] + body
    proof layout.number_writes_back(bytes[end..end + 4], Int(checksum))
    Frame { record: Record { time, event }, size: input.position(), checksum }
  } catch cursor.Error(_) {
    fail Flaw.cut_short
  }
}

fn read_event(code: u8, bytes: [u8]) -> Event {
  claim if succeeds {
    code == layout.code_of(result)
      and bytes == layout.body_of(result)
      and layout.has_short_kind(result)
  }

  claim every written: Event {
    if code == layout.code_of(written)
        and bytes == layout.body_of(written)
        and layout.has_short_kind(written) {
      succeeds and result == written
    }
  }

  var body = cursor.new(bytes)
  event: Event = match code {
    1 => :card_inserted(Seat(body.be16()), Card(body.be32()))
    2 => :card_removed(Seat(body.be16()))
    3 => :pressed(Seat(body.be16()), button_of(body.u8()) else fail Flaw.malformed)
    4 => :moved(read_question(edit body, is_amendment: false))
    5 => :moved(read_question(edit body, is_amendment: true))
    6 => :conflict_declared(Card(body.be32()), QuestionNumber(body.be16()))
    7 => :opened(QuestionNumber(body.be16()))
    8 => :closed(QuestionNumber(body.be16()))
    9 => :abandoned(QuestionNumber(body.be16()))
    10 => :adjourned
    else => fail Flaw.malformed
  }

  if not body.is_at_end() { fail Flaw.malformed }
  event
}

table button_of(code: u8) -> Button? {
  1    => :yes
  2    => :no
  3    => :abstain
  else => none
}

fn read_question(edit body: cursor.Cursor, is_amendment: Bool) -> Question {
  claim if succeeds { old body.rest == layout.question_bytes(result) }
  claim every question: Question {
    if old body.rest == layout.question_bytes(question)
        and is_amendment == (question.amends is not none)
        and question.kind.size < 256 {
      succeeds and result == question
    }
  }

  number = QuestionNumber(body.be16())
  amends: QuestionNumber? = if is_amendment { QuestionNumber(body.be16()) } else { none }
  kind_size = body.u8()
  kind = body.bytes(kind_size).utf8() else fail Flaw.malformed
  title = body.bytes(body.remaining()).utf8() else fail Flaw.malformed
  Question { number, amends, kind, title }
}
