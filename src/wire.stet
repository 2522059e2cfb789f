// The Protocol Buffers wire format, in which a message is a run of numbered fields. This module
// knows nothing of what the numbers mean.
import cursor
import leb128

const max_field_number = (1 << 29) - 1

// The wire types, which are the low three bits of a field's tag.
const varint_type: u64 = 0
const fixed64_type: u64 = 1
const bytes_type: u64 = 2
const fixed32_type: u64 = 5

pub type FieldNumber = Int where 1 <= it <= max_field_number

// The bytes aren't a valid message.
pub data Malformed { reason: Text }

// No field that this program reads has a fixed width, so those values aren't kept.
type Value = varint(u64) | bytes([u8]) | fixed
data Field { number: FieldNumber, value: Value }

// A message that has been split into its fields. As in any protobuf reader, fields that nobody asks
// for are ignored, and a single value that's given twice takes the later one.
pub type Fields { all: List<Field> }

pub fn parse(message: [u8]) -> Fields {
  var input = cursor.new(message), all = List<Field>()
  while not input.is_at_end() {
    field = read_field(edit input) catch cursor.Error(e) {
      fail Malformed {
        reason: match e.kind {
          :truncated => "it ends in the middle of a field"
          :too_large => "a number is too large"
        },
      }
    }

    all.push(field)
  }

  Fields { all }
}

fn read_field(edit input: cursor.Cursor) -> Field {
  tag = input.varint()
  number = FieldNumber.of(Int(tag >> 3))
    else fail Malformed { reason: "{tag >> 3} isn't a field number" }
  value: Value = match tag & 7 {
    wire.varint_type => :varint(input.varint())
    wire.bytes_type => :bytes(input.length_prefixed())
    wire.fixed64_type => {
      _ = input.bytes(8)
      :fixed
    }
    wire.fixed32_type => {
      _ = input.bytes(4)
      :fixed
    }
    else => fail Malformed { reason: "field {number} has the unsupported wire type {tag & 7}" }
  }

  Field { number, value }
}

fn wrong_type(number: FieldNumber) -> Malformed {
  Malformed { reason: "field {number} has the wrong wire type" }
}

pub fn Fields.count(self, number: FieldNumber) -> Int { @all.count(each => each.number == number) }

pub fn Fields.unsigned(self, number: FieldNumber) -> u64? {
  field = try @all.last_where(each => each.number == number)
  :varint(bits) = field.value else fail wrong_type(number)
  bits
}

// Reads a varint as 64 bits of two's complement, which is how int32 and int64 are sent.
pub fn Fields.int(self, number: FieldNumber) -> Int? { Int.wrap(try @unsigned(number)) }

pub fn Fields.text(self, number: FieldNumber) -> Text? {
  field = try @all.last_where(each => each.number == number)
  :bytes(bytes) = field.value else fail wrong_type(number)
  text = bytes.utf8() else fail Malformed { reason: "field {number} isn't UTF-8" }
  text
}

// Returns the bytes of each use of a repeated field, in order.
pub fn Fields.repeated(self, number: FieldNumber) -> List<[u8]> {
  var parts = List<[u8]>()
  for field in @all {
    if field.number != number { continue }
    :bytes(bytes) = field.value else fail wrong_type(number)
    parts.push(bytes)
  }

  parts
}

// Reads an embedded message. One that comes in several parts is merged.
pub fn Fields.message(self, number: FieldNumber) -> Fields? {
  parts = @repeated(number)
  if parts.is_empty() { return none }

  var all = List<Field>()
  for part in parts { all.append(parse(part).all) }
  Fields { all }
}

// Builds a message. A value of none writes no field.
pub type Writer { pub readonly bytes: List<u8> = [] }

pub fn Writer.new() -> Writer { Writer {} }

pub fn Writer.unsigned(edit self, number: FieldNumber, value: u64?) {
  present = value else return
  @tag(number, varint_type)
  leb128.put(edit @bytes, present)
}

pub fn Writer.int(edit self, number: FieldNumber, value: Int?) {
  @unsigned(number, value.map(present => u64.wrap(present)))
}

pub fn Writer.text(edit self, number: FieldNumber, value: Str?) {
  if value is some(text) { @message(number, text) }
}

pub fn Writer.message(edit self, number: FieldNumber, message: [u8]) {
  @tag(number, bytes_type)
  cursor.put_length_prefixed(edit @bytes, message)
}

fn Writer.tag(edit self, number: FieldNumber, wire_type: u64) {
  leb128.put(edit @bytes, (u64(number) << 3) | wire_type)
}
