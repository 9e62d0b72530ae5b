// Splits an mbox file into its messages.
import ./separator { is_separator }

// A message as it was sent, and the number of the separator line that's above it in the file.
pub data Message { line_number: Int, bytes: List<u8> }

// The file has something other than blank lines before its first separator.
pub data NotMbox {}

// Returns the index of each line that starts a message.
fn message_starts(lines: [[u8]]) -> List<Size> {
  claim every start in result {
    start < lines.size and is_separator(lines[start], lines[start + 1..])
  }

  var starts = List<Size>()
  for at, line in lines {
    if is_separator(line, lines[at + 1..]) { starts.push(at) }
  }

  starts
}

// Removes the ">" that an mbox file puts before "From ", ">From " and so on.
fn unescaped(line: [u8]) -> [u8] {
  marks = line.skip(0, ">")
  if marks > 0 and line[marks..].starts_with("From ") { line[1..] } else { line }
}

pub fn split(file: [u8]) -> List<Message> {
  content = file.strip_prefix("\u{feff}") else file
  lines = (content.strip_suffix("\n") else content).split('\n').list()
  starts = message_starts(lines)
  preamble = lines[..starts.first() else lines.size]
  if preamble.any(line => not line.trim().is_empty()) { fail NotMbox {} }

  var messages = List<Message>()
  for index, start in starts {
    end = starts.get(index + 1) else lines.size
    bytes = lines[start + 1..end].map(line => unescaped(line)).join("\n")
    messages.push(Message { line_number: start + 1, bytes })
  }

  messages
}
