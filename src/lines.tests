import ./samples { at }

fn formatted(message: Message) -> List<u8> {
  var out = List<u8>()
  format_to(edit out, message.key, message.text)
  out
}

test "any message takes one line, and reads back" (message: Message) {
  line = formatted(message).strip_suffix("\n") else panic("it ends the line")
  expect not line.has('\n') and not line.has('\r') and parse(line) == message
}

test "control characters and backslashes are escaped" {
  message = Message { key: at(-7, 12), text: concat(["a\tb\n\\é", [0x1b]]) }
  expect formatted(message) == "-7\t12\ta\\tb\\n\\\\é\\x1b\n".bytes
}

test "a text may be empty, or have plain tabs" {
  expect parse("1\t2\t") == Message { key: at(1, 2), text: [] }
  expect parse("1\t2\ta\tb\\x41\\n").text == "a\tbA\n".bytes
}

test "each mistake in a line is named" {
  expect parse(each("", "1", "1\t2", "1 2 hi")) fails Problem.missing_field
  expect parse(each("\t2\thi", "ann\t2\thi")) fails Problem.bad_conversation
  expect parse(each("1\t2.5\thi", "1\t9223372036854775808\thi")) fails Problem.bad_time
  expect parse("1\t2\t" + each(`\`, `\q`, `\x4`, `\xg0`, `\x-1`)) fails Problem.bad_escape
}
