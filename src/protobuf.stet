// Splits a Protocol Buffers message into its fields.
import cursor

pub type Value = varint(u64) | fixed64(u64) | bytes([u8]) | fixed32(u32)
pub data Field { number: u64, value: Value }
pub data Malformed {}

pub fn fields(message: [u8]) -> List<Field> {
  var input = cursor.new(message), found = List<Field>()
  while not input.is_at_end() {
    found.push(read_field(edit input) catch cursor.Error(_) { fail Malformed {} })
  }

  found
}

fn read_field(edit input: cursor.Cursor) -> Field {
  tag = input.varint()
  number = tag >> 3
  if number == 0 { fail Malformed {} }

  value: Value = match tag & 7 {
    0 => :varint(input.varint())
    1 => :fixed64(input.le64())
    2 => :bytes(input.length_prefixed())
    5 => :fixed32(input.le32())
    else => fail Malformed {}
  }

  Field { number, value }
}

pub fn Value.number(self) -> u64 {
  :varint(number) = self else fail Malformed {}
  number
}

pub fn Value.message(self) -> [u8] {
  :bytes(bytes) = self else fail Malformed {}
  bytes
}

pub fn Value.string(self) -> Text { @message().utf8() else fail Malformed {} }

// Reads one field of a repeated uint32, which may hold one number or a packed run of them.
pub fn Value.numbers(self) -> List<u32> {
  if self is :varint(number) { return [u32.of(number) else fail Malformed {}] }

  var input = cursor.new(@message()), numbers = List<u32>()
  while not input.is_at_end() {
    number = input.varint() catch cursor.Error(_) { fail Malformed {} }
    numbers.push(u32.of(number) else fail Malformed {})
  }

  numbers
}
