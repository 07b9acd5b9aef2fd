// FORMAT.md, for claims: the bytes that the console writes for some records.
import crc
import ./console { Event, Question, Record }

// The file as it is once the console has written these records.
pub spec fn file_of(records: [Record]) -> [u8] {
  last = records.last() else return "CVF1".bytes
  earlier = records[..records.size - 1]
  file_of(earlier) + frame_of(last, checksum_of(earlier))
}

pub spec fn checksum_of(records: [Record]) -> u32 {
  last = records.last() else return 0
  crc.crc32_of(checksum_of(records[..records.size - 1]), fields_of(last))
}

pub spec fn frame_of(record: Record, last_checksum: u32) -> [u8] {
  fields_of(record) + big_endian_bytes(Int(crc.crc32_of(last_checksum, fields_of(record))), 4)
}

pub spec fn fields_of(record: Record) -> [u8] {
  body = body_of(record.event)
  big_endian_bytes(body.size, 2)
    + [code_of(record.event)]
    + big_endian_bytes(max(record.time.seconds(), 0), 4)
    + body
}

pub spec fn code_of(event: Event) -> u8 {
  match event {
    :card_inserted(_, _) => 1
    :card_removed(_) => 2
    :pressed(_, _) => 3
    :moved(question) => if question.amends is none { 4 } else { 5 }
    :conflict_declared(_, _) => 6
    :opened(_) => 7
    :closed(_) => 8
    :abandoned(_) => 9
    :adjourned => 10
  }
}

pub spec fn body_of(event: Event) -> [u8] {
  match event {
    :card_inserted(seat, card) => two_bytes(u16(seat)) + four_bytes(u32(card))
    :card_removed(seat) => two_bytes(u16(seat))
    :pressed(seat, :yes) => two_bytes(u16(seat)) + [1]
    :pressed(seat, :no) => two_bytes(u16(seat)) + [2]
    :pressed(seat, :abstain) => two_bytes(u16(seat)) + [3]
    :moved(question) => question_bytes(question)
    :conflict_declared(card, number) => four_bytes(u32(card)) + two_bytes(u16(number))
    :opened(number) | :closed(number) | :abandoned(number) => two_bytes(u16(number))
    :adjourned => []
  }
}

pub spec fn question_bytes(question: Question) -> [u8] {
  two_bytes(u16(question.number))
    + (if question.amends is some(amended) { two_bytes(u16(amended)) } else { [] })
    + big_endian_bytes(question.kind.size, 1)
    + question.kind.bytes
    + question.title.bytes
}

spec fn two_bytes(number: u16) -> [u8] { big_endian_bytes(Int(number), 2) }
spec fn four_bytes(number: u32) -> [u8] { big_endian_bytes(Int(number), 4) }

// Says that the record's time and sizes fit their fields.
pub spec fn fits(record: Record) -> Bool {
  0 <= record.time.seconds() < 1 << 32
    and record.time == Moment.from_seconds(record.time.seconds())
    and body_of(record.event).size < 1 << 16
    and has_short_kind(record.event)
}

pub spec fn has_short_kind(event: Event) -> Bool {
  if event is :moved(question) { question.kind.size < 256 } else { true }
}

pub proof fn number_writes_back(field: [u8], number: Int) {
  require number == big_endian(field)
  claim field == big_endian_bytes(number, field.size)
}

pub proof fn frame_comes_next(records: [Record], at: Int, file: [u8]) {
  require 0 <= at < records.size and file_of(records).is_prefix_of(file)

  spec earlier = records[..at]
  claim (file_of(earlier) + frame_of(records[at], checksum_of(earlier))).is_prefix_of(file)
}
