// Messages as lines of text: the conversation, a tab, the time, a tab and the escaped text.
import ./key { Key }

pub table Problem  | message: Str {
  missing_field    | "expected a conversation, a time and a text, with tabs between them"
  bad_conversation | "the conversation isn't a 64-bit whole number"
  bad_time         | "the time isn't a 64-bit whole number"
  bad_escape       | `a backslash has to start \\, \n, \r, \t or \x and two hex digits`
}

pub data Message { key: Key, text: List<u8> }

// Reads a line that has no line ending.
pub fn parse(line: [u8]) -> Message {
  (conversation, some(rest)) = line.cut('\t') else fail Problem.missing_field
  (time, some(text)) = rest.cut('\t') else fail Problem.missing_field
  Message {
    key: Key {
      conversation: conversation.to_int() else fail Problem.bad_conversation,
      time: time.to_int() else fail Problem.bad_time,
    },
    text: unescape(text) else fail Problem.bad_escape,
  }
}

// Each byte that has a short escape, and the letter for it.
const short_escapes: List<(u8, u8)> = [('\\', '\\'), ('\n', 'n'), ('\r', 'r'), ('\t', 't')]

fn unescape(escaped: [u8]) -> List<u8>? {
  var text = List<u8>(), rest = escaped
  loop {
    (plain, after_backslash) = rest.cut('\\')
    text.extend(plain)
    escape = after_backslash else return text
    letter = try escape.first()
    if letter == 'x' {
      text.push(u8(try (try escape.slice(1, 3)).parse_digits(16)))
      rest = escape[3..]
    } else {
      text.push((try short_escapes.first_where(pair => pair.1 == letter)).0)
      rest = escape[1..]
    }
  }
}

const needs_escape = ascii_set_where(byte => byte < ' ' or byte == '\\' or byte == 0x7f)

// Adds a line that `parse` reads back, and its line ending.
pub fn format_to(edit out: List<u8>, stored: Key, text: [u8]) {
  out.extend_number(stored.conversation, 10)
  out.push('\t')
  out.extend_number(stored.time, 10)
  out.push('\t')

  var rest = text
  while rest.find_in(needs_escape) is some(at) {
    out.extend(rest[..at])
    if short_escapes.first_where(pair => pair.0 == rest[at]) is some((_, letter)) {
      out.extend(['\\', letter])
    } else {
      out.extend("\\x{rest[at].hex(2)}")
    }

    rest = rest[at + 1..]
  }

  out.extend(rest)
  out.push('\n')
}
