// Splits an mbox file into its messages.
import ./separator { is_separator, resembles_separator }

// A message as it was sent, and the number of the separator line that's above it in the file.
pub data Message {
  line_number: Int,
  bytes: List<u8>,
  doubtful_lines: List<Int>,  // the numbers of its lines that may really start another message
}

// The file has something other than blank lines before its first separator.
pub data NotMbox {}

// Returns the index of each line that starts a message.
fn message_starts(lines: [[u8]]) -> List<Size> {
  claim every start in result { start + 1 < lines.size }
  claim every at, line in lines { result.has(at) == is_separator(line, lines[at + 1..]) }
  claim every i, start in result {
    every earlier in result[..i] { earlier + 1 < start }
  }

  var starts = List<Size>()
  for at, line in lines {
    invariant every start in starts {
      start < at and is_separator(lines[start], lines[start + 1..])
    }

    // The line below a separator is a header field, so it can't be another one.
    prove if separator.after_marks(line).starts_with("From ") {
      not separator.is_header_field(line)
    }

    if is_separator(line, lines[at + 1..]) { starts.push(at) }
  }

  starts
}

// Removes the ">" that an mbox file puts before "From ", ">From " and so on.
fn unescaped(line: [u8]) -> [u8] {
  claim result == if is_escaped(line) { line[1..] } else { line }

  marks = line.skip(0, ">")
  if marks > 0 and line[marks..].starts_with("From ") { line[1..] } else { line }
}

spec fn is_escaped(line: [u8]) -> Bool {
  any marks in 1..=line.size {
    line[..marks].all(byte => byte == '>') and line[marks..].starts_with("From ")
  }
}

fn lines_of(file: [u8]) -> List<[u8]> {
  // Only a byte-order mark and the last line ending are left out.
  claim any before in ["", "\u{feff}"] {
    any after in ["", "\n"] { before.bytes + result.join("\n") + after.bytes == file }
  }

  claim every line in result { not line.has('\n') }

  content = file.strip_prefix("\u{feff}") else file
  (content.strip_suffix("\n") else content).split('\n').list()
}

spec fn lines_in(message: Message) -> List<List<u8>> { message.bytes.parts('\n') }

// Whether the message has the file's line with index `at`, in its place.
spec fn has_line(message: Message, at: Int, line: [u8]) -> Bool {
  lines_in(message).get(at - message.line_number) == unescaped(line)
}

// Returns the message whose separator is at `start`, and whose last line comes before `end`.
fn message_at(lines: [[u8]], start: Size, end: Size) -> Message {
  proved require start + 1 < end <= lines.size
  proved require every line in lines { not line.has('\n') }
  claim result.line_number == start + 1
  claim lines_in(result) == lines[start + 1..end].map(line => unescaped(line))

  body = lines[start + 1..end].map(line => unescaped(line))
  var doubtful_lines = List<Int>()
  for at in start + 1..end {
    if resembles_separator(lines[at], lines[at + 1..end]) { doubtful_lines.push(at + 1) }
  }

  Message { line_number: start + 1, bytes: body.join("\n"), doubtful_lines }
}

pub fn split(file: [u8]) -> List<Message> {
  spec all = lines_of(file)

  // There's a message for each separator, in order, and no other.
  claim if succeeds {
    result.map(message => message.line_number - 1) == message_starts(all)
  }

  // Every other line is in the message above it, or else is a blank one at the top of the file.
  claim if succeeds {
    every at, line in all {
      is_separator(line, all[at + 1..])
        or (line.trim().is_empty() and every message in result { at < message.line_number })
        or any message in result { has_line(message, at, line) }
    }
  }

  // No line is in two messages, and none is made up.
  claim if succeeds {
    every index, message in result {
      message.line_number + lines_in(message).size
        == (message_starts(all).get(index + 1) else all.size)
    }
  }

  // A file is only refused for text above its first separator.
  claim if fails {
    any at, line in all {
      not line.trim().is_empty() and every start in message_starts(all) { at < start }
    }
  }

  lines = lines_of(file)
  starts = message_starts(lines)
  preamble = lines[..starts.first() else lines.size]
  if preamble.any(line => not line.trim().is_empty()) { fail NotMbox {} }

  var messages = List<Message>()
  for index, start in starts {
    invariant every at in (starts.first() else lines.size)..(starts.get(index) else lines.size) {
      starts.has(at) or any message in messages { has_line(message, at, lines[at]) }
    }

    messages.push(message_at(lines, start, starts.get(index + 1) else lines.size))
  }

  messages
}
