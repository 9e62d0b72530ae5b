// Tells the line that starts a message in an mbox file from a sentence that begins with "From".
//
// extra/mbox isn't used, because it takes any such line with a time and a year for a separator,
// as in "From 9:00 on 4 January 2027 the road is shut."

const weekdays: List<Text> = ["Mon", "Tue", "Wed", "Thu", "Fri", "Sat", "Sun"]

const months: List<Text> = [
  "Jan", "Feb", "Mar", "Apr", "May", "Jun", "Jul", "Aug", "Sep", "Oct", "Nov", "Dec",
]

const mail_fields: List<Text> = ["From", "Date", "Subject", "Message-ID"]

// The part that a word can play in a timestamp. An `ordinary` word can play none.
type WordKind = weekday | month | number | time | zone | ordinary

fn kind_of(word: [u8]) -> WordKind {
  if word.all(byte => byte.is_digit()) { return :number }
  if word.all(byte => byte is '0'..='9' | ':') { return :time }
  if word.all(byte => byte is '0'..='9' | 'A'..='Z' | '+' | '-' | ':') { return :zone }
  if not (word[0] is 'A'..='Z') { return :ordinary }
  if months.any(month => month.bytes == word) { return :month }

  name = word.strip_suffix(",") else word
  if weekdays.any(weekday => weekday.bytes == name) { :weekday } else { :ordinary }
}

spec fn is_number(word: [u8]) -> Bool {
  every byte in word { byte is '0'..='9' }
}

spec fn is_time(word: [u8]) -> Bool {
  word.has(':') and every byte in word { byte is '0'..='9' | ':' }
}

spec fn is_one_of(word: [u8], names: [Text]) -> Bool {
  any name in names { name.bytes == word }
}

// Whether the words are a timestamp in mbox's own form, such as "Mon Jan 4 10:00:00 2027", which
// may have a time zone on either side of the year.
fn is_standard_timestamp(words: [[u8]]) -> Bool {
  claim if result {
    words.any(word => is_one_of(word, months)) and words.any(word => is_time(word))
  }

  kinds = words.map(word => kind_of(word)).filter(kind => kind != :zone)
  kinds is [:weekday, :month, :number, :time, :number]
}

pub spec fn after_marks(line: [u8]) -> [u8] {
  if line.starts_with("\u{feff}") { after_marks(line[3..]) } else { line }
}

// A byte-order mark is left in the middle of a file if two were joined, and an empty file between
// them may leave another.
fn unmarked(line: [u8]) -> [u8] {
  claim result == after_marks(line)

  var rest = line
  while rest.strip_prefix("\u{feff}") is some(shorter) { rest = shorter }
  rest
}

fn begins_with_from(line: [u8]) -> Bool { unmarked(line).starts_with("From ") }

// Returns the name of the header field that the line begins, if it begins one.
fn field_name(line: [u8]) -> [u8]? {
  name = line[..try line.find(':')]
  if name.is_empty() or not name.all(byte => byte is '!'..='~') { return none }
  name
}

// Whether the lines begin with a header that has a From field.
fn header_names_sender(lines: [[u8]]) -> Bool {
  for line in lines {
    if line.starts_with(" ") or line.starts_with("\t") { continue }
    name = field_name(line) else return false
    if name.equals_no_case_ascii("from") { return true }
  }

  false
}

// As in "From ann@example.org Mon Jan  4 10:00:00 2027".
spec fn is_postmark(line: [u8]) -> Bool {
  line.starts_with("From ")
    and line.word_list() is [_, _, weekday, month, day, time, year]
    and is_one_of(weekday, weekdays)
    and is_one_of(month, months)
    and is_number(day)
    and is_time(time)
    and is_number(year)
}

// As in "Subject: Roads".
pub spec fn is_header_field(line: [u8]) -> Bool {
  line.find(':') is some(end) and end > 0 and every byte in line[..end] { byte is '!'..='~' }
}

// A URL or a "Note:" passes for a header field too, but these show that there's a real header.
spec fn is_mail_field(line: [u8]) -> Bool {
  line.find(':') is some(end) and any name in ["from", "date", "subject", "message-id"] {
    line[..end].equals_no_case_ascii(name)
  }
}

spec fn begins_with_real_header(lines: [[u8]]) -> Bool {
  any at, line in lines {
    is_mail_field(line) and every above in lines[..at] {
      not above.trim().is_empty() and not after_marks(above).starts_with("From ")
    }
  }
}

// Whether the line has a second word that's neither an address nor a dash.
fn has_odd_sender(line: [u8]) -> Bool {
  line.words().list().get(1) is some(sender) and sender != "-".bytes and not sender.has('@')
}

fn has_separator_form(line: [u8], following: [[u8]]) -> Bool {
  if not line.starts_with("From ") { return false }
  if following.is_empty() or field_name(following[0]) is none { return false }

  words = line.words().list()
  timestamp = words[min(2, words.size)..]
  if timestamp.any(word => kind_of(word) == :ordinary) { return false }
  if is_standard_timestamp(timestamp) { return true }

  // Some mail programs leave out the timestamp or write it another way. A person might write such
  // a line too, so it takes more evidence.
  not has_odd_sender(line) and header_names_sender(following)
}

// Whether a mail field comes before the next blank line. The search also ends at what may be the
// next message's separator, since the fields below that are its own.
fn has_mail_field(lines: [[u8]]) -> Bool {
  claim if begins_with_real_header(lines) { result }
  claim if result {
    any at, line in lines {
      is_mail_field(line) and every above in lines[..at] { not above.trim().is_empty() }
    }
  }

  for at, line in lines {
    if field_name(line) is some(name)
        and mail_fields.any(known => name.equals_no_case_ascii(known)) {
      return true
    }

    if line.trim().is_empty() or has_separator_form(unmarked(line), lines[at + 1..]) {
      return false
    }
  }

  false
}

// Whether `line` starts a message, given all the lines that follow it.
pub fn is_separator(line: [u8], following: [[u8]]) -> Bool {
  spec text = after_marks(line)
  claim if result {
    text.starts_with("From ") and following.size > 0 and is_header_field(following[0])
  }

  // A separator in mbox's own form is never missed, so its message isn't added to the one above.
  // Without an address or a dash, it needs a real header of its own.
  claim if is_postmark(text)
      and following.size > 0
      and is_header_field(following[0])
      and (text.word_list()[1] == "-".bytes
        or text.word_list()[1].has('@')
        or begins_with_real_header(following)) {
    result
  }

  // A sentence has a word in lower case somewhere after its first two.
  claim if result {
    every at, word in text.words().list() { at < 2 or not (word.first() is some('a'..='z')) }
  }

  // That lets through "From Ann" or "From NOW ON", which have neither an address nor a timestamp,
  // and "From noon Mon Jan 4 12:00 2027", which has no real header below it.
  claim if result
      and text.word_list().get(1) is some(sender)
      and sender != "-".bytes
      and not sender.has('@') {
    text.word_list().any(word => is_one_of(word, months))
      and text.word_list().any(word => is_time(word))
      and any at, below in following {
        is_mail_field(below) and every above in following[..at] { not above.trim().is_empty() }
      }
  }

  bare = unmarked(line)
  has_separator_form(bare, following) and (not has_odd_sender(bare) or has_mail_field(following))
}

// Whether `line` could be a separator in some other form, since there's a From field below it in
// the same paragraph. It could be a sentence too, so this isn't enough to split a message.
pub fn resembles_separator(line: [u8], following: [[u8]]) -> Bool {
  if not begins_with_from(line) { return false }
  for below in following {
    if below.trim().is_empty() or begins_with_from(below) { return false }
    if field_name(below) is some(name) and name.equals_no_case_ascii("from") { return true }
  }

  false
}
