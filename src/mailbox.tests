import extra/mbox

const postmark = "From ann@example.org Mon Jan  4 10:00:00 2027"

fn texts(file: Str) -> List<Text> { split(file).map(message => message.bytes.utf8_lossy()) }

test "messages are split at their separators, with or without a blank line" {
  file = "\u{feff}\n{postmark}\nA: 1\n\none\n\n{postmark}\nB: 2\n\ntwo\n{postmark}\nC: 3"
  expect texts(file) == ["A: 1\n\none\n", "B: 2\n\ntwo", "C: 3"]
  expect split(file).map(message => message.line_number) == [2, 7, 11]
}

test "an empty file has no messages, and another kind of file is refused" {
  expect split(each("", "\r\n\n")).is_empty()
  expect split("Dear Minister,\n\n{postmark}\nA: 1\n") fails NotMbox {}
  expect split("From: ann@example.org\n\nHello") fails NotMbox {}
}

table Line         | text: Str {
  blank            | ""
  field            | "From: bob@example.org"
  sentence         | "From here on I object."
  dated_sentence   | "From 9:00 on 4 January 2027 the road is shut."
  quote            | "> From the paper"
  escaped          | ">From the paper"
  pasted_separator | "From bob@example.org Mon Jan  4 10:00:00 2027"
}

fn message_of(body: [Line]) -> Text { "Subject: x\n\n{body.map(line => line.text).join("\n")}\n" }

test "what another program writes is read back unchanged" (bodies: List<List<Line>>) {
  sent = bodies.map(body => message_of(body).into_bytes())
  var file = List<u8>()
  for bytes in sent { mbox.write(mbox.Message { bytes }, edit file) }

  expect split(file).map(message => message.bytes) == sent
}

test "sentences that nobody escaped don't split a message" (bodies: List<List<Line>>) {
  sent =
    bodies.map(body => message_of(body.filter(line => not (line is :escaped | :pasted_separator))))
  expect texts(sent.map(message => "{postmark}\n{message}\n").join("")) == sent
}

table Prose | text: Str {
  blank     | ""
  sentence  | "From then on it's shut."
  timetable | "From noon Mon Jan 4 12:00 2027"
  url       | "https://example.org/closure"
  note      | "Dates: all of them"
  indented  | " Subject: the road"
  new_topic | "\r\nSubject: the road"
}

table Opening | separator: Str                                  | header: Str {
  address     | "From ann@example.org Mon Jan  4 10:00:00 2027" | "To: us"
  dash        | "From - Mon Jan  4 10:00:00 2027"               | "To: us"
  from        | "From root Mon Jan  4 10:00:00 2027"            | "Received: by a\n\tand b\nFROM: ann"
  date        | "From root Mon Jan  4 10:00:00 2027"            | "To: us\nnot a field\nDate: today"
  subject     | "From root Mon Jan  4 10:00:00 2027"            | "To: us\nFrom : ann\nsubject:"
  id          | "From root Mon Jan  4 10:00:00 2027"            | "Message-Id: <1@a.org>"
}

fn Opening.above(self, body: [Prose]) -> Text {
  "{@header}\n\n{body.map(line => line.text).join("\n")}"
}

fn file_of(sent: [(Opening, List<Prose>)]) -> Text {
  sent.map(((opening, body)) => "{opening.separator}\n{opening.above(body)}\n").join("")
}

// No blank line comes between these messages, so one's last paragraph runs into the next's header.
test "messages are split where they start, and never at a sentence with no real header below it" (
  sent: List<(Opening, List<Prose>)>,
) {
  expect texts(file_of(sent)) == sent.map(((opening, body)) => opening.above(body))
}

data Export { has_mark: Bool, sent: List<(Opening, List<Prose>)> }

test "joined files have the messages of each, with or without byte-order marks" (
  exports: List<Export>,
  last: Opening,
) {
  files = (exports + [Export { has_mark: each(false, true), sent: [(last, [])] }]).map(export => {
    "{if export.has_mark { "\u{feff}" } else { "" }}{file_of(export.sent)}"
  })

  expect texts(files.join("")) == files.flat_map(file => texts(file))
}

test "a byte-order mark doesn't make a sentence split a message" {
  sentence = each(Prose.sentence, Prose.timetable).text
  message = "To: us\n\n\u{feff}{sentence}\n{Prose.url.text}"
  expect texts("{postmark}\n{message}\n") == [message]
}

test "a line is only doubtful if it's not escaped, and its paragraph has a From field" {
  (body, doubtful): (Str, List<Int>) = each(
    ("From here on\nI object.\nFrom: Ann", [4]),
    ("From here\nFrom there\nFrom: Ann", [5]),
    ("From here on\n\r\nFrom: Ann", []),
    (">{postmark}\nFrom: Ann", []),
    ("Forwarded:\nFrom: Ann", []),
  )
  expect split("{postmark}\nA: 1\n\n{body}").map(message => message.doubtful_lines) == [doubtful]
}
