test "writes the bytes that the protobuf encoding guide shows" {
  var out = Writer()
  out.int(1, 150)
  out.text(2, "hi")
  out.int(3, none)
  out.int(4, -2)
  expect out.bytes == [
    0x08, 0x96, 0x01,
    0x12, 0x02, 'h', 'i',
    0x20, 0xfe, 0xff, 0xff, 0xff, 0xff, 0xff, 0xff, 0xff, 0xff, 0x01,
  ]
}

test "a number and a text read back" (number: FieldNumber, value: Int?, text: Text?) {
  var numbers = Writer(), texts = Writer()
  numbers.int(number, value)
  texts.text(number, text)
  expect parse(numbers.bytes).int(number) == value
  expect parse(texts.bytes).text(number) == text
}

test "fields of fixed width are passed over" {
  expect parse([0x15, 1, 2, 3, 4, 0x19, 1, 2, 3, 4, 5, 6, 7, 8, 0x08, 7]).int(1) == 7
}

test "a message in two parts is merged, and its later value wins" {
  bytes: List<u8> = [0x0a, 4, 0x08, 1, 0x10, 2, 0x0a, 2, 0x08, 3]
  outer = parse(bytes)
  inner = outer.message(1) else panic("field 1 is there")
  expect inner.int(1) == 3
  expect inner.int(2) == 2
}

test "damaged messages are refused" {
  expect parse([0x08]) fails Malformed { reason: "it ends in the middle of a field" }
  expect parse([0x0a, 5, 1]) fails Malformed { reason: "it ends in the middle of a field" }
  expect parse([0xff; 11]) fails Malformed { reason: "a number is too large" }
  expect parse([0, 0]) fails Malformed { reason: "0 isn't a field number" }
  expect parse([0x0f]) fails Malformed { reason: "field 1 has the unsupported wire type 7" }
  expect parse([0x08, 1]).text(1) fails Malformed { reason: "field 1 has the wrong wire type" }
  expect parse([0x0a, 0]).int(1) fails Malformed { reason: "field 1 has the wrong wire type" }
  expect parse([0x0a, 1, 0xff]).text(1) fails Malformed { reason: "field 1 isn't UTF-8" }
}
