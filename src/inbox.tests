fn collected(messages: [Text]) -> List<Response> {
  collect(List.filled_by(messages.size, at => Response.decode(messages[at], "box{at}")))
}

test "a message that took two routes counts once" {
  header = each("From: ann@a.org\nMessage-ID: <1@a.org>", "From: ann@a.org")
  responses =
    collected(["{header}\n\nI object.", "Received: by b\n{header}\r\n\r\nI\r\nobject.\r\n"])
  expect responses.map(response => response.sources) == [["box0", "box1"]]
  expect responses[0].warnings.is_empty()
}

test "copies that differ count once, and lose nothing" {
  header = "From: ann@a.org\nMessage-ID: <1@a.org>\nSubject:"
  responses = collected(["{header} No\n\nI object.", "{header} [EXT] No\n\nI object.\n\nScanned."])
  expect responses.map(response => prose.texts(response.paragraphs)) == [["I object.", "Scanned."]]
  expect responses[0].warnings.has("Another copy has the subject: [EXT] No")
}

// There are few of these, so that drawn copies repeat them.
table Said | text: Str | question: Size {
  no       | "No."     | 1
  no_again | "No."     | 2
  yes      | "Yes."    | 1
}

// A copy's paragraphs and its sign-off are drawn apart, since either may differ without the other.
data Sample { text: List<Said>, sign_off: List<Said> }

fn Sample.response(self) -> Response {
  Response {
    ..Response.decode("Message-ID: <1@a.org>\n\n", "box"),
    paragraphs: @text.map(part => Paragraph { text: part.text, question: part.question }),
    sign_off: @sign_off.map(part => "{part.name}"),
  }
}

// What earlier copies lack comes after theirs, in order.
fn merged_slowly(copies: [List<Said>]) -> List<Said> {
  var expected = List<Said>()
  for said in copies {
    for at, part in said {
      if said[..=at].count(other => other == part) > expected.count(other => other == part) {
        expected.push(part)
      }
    }
  }

  expected
}

test "a merged message has each paragraph as often as the copy that has it most" (
  first: Sample,
  others: List<Sample>,
  is_text_the_same: Bool,
) {
  copies = [first] + others.map(other => if is_text_the_same {
    Sample { ..other, text: first.text }
  } else {
    other
  })

  whole = Sample {
    text: merged_slowly(copies.map(sample => sample.text)),
    sign_off: merged_slowly(copies.map(sample => sample.sign_off)),
  }.response()

  responses = collect(copies.map(sample => sample.response()))
  expect responses.map(kept => (kept.paragraphs, kept.sign_off))
    == [(whole.paragraphs, whole.sign_off)]
  expect responses[0].writing().paragraphs.sorted() == whole.paragraphs.sorted()
}

test "different messages with the same text both count" {
  (first, second) = each(
    ("From: ann@a.org\nMessage-ID: <1@c.org>", "From: bob@a.org\nMessage-ID: <1@c.org>"),
    ("From: ann@a.org\nMessage-ID: <1@c.org>", "From: ann@a.org\nMessage-ID: <2@c.org>"),
    ("Message-ID: <>\nDate: 4 Jan 2027 10:00 Z", "Message-ID: <>\nDate: 5 Jan 2027 10:00 Z"),
    ("Subject: Roads", "Subject: Rail"),
  )
  expect collected(["{first}\n\nI object.", "{second}\n\nI object."]).size == 2
}

test "without an ID, one changed word makes another message" {
  expect collected(["From: ann@a.org\n\nI agree.", "From: ann@a.org\n\nI object."]).size == 2
}

test "responses come out by date" {
  responses =
    collected(["Date: 4 Jan 2027 09:00 -0500\n\nlate", "Date: 4 Jan 2027 10:00 Z\n\nearly"])
  expect responses.map(response => prose.texts(response.paragraphs)) == [["early"], ["late"]]
}

// What follows is a slow model of who is who. It has few values, so that drawn messages overlap.
table Address | written: Str {
  ordinary    | "action@c.org"
  no_reply    | "no-reply@c.org"
  missing     | ""
}

table Name | plain: Str  | respelled: Str {
  ann      | "Ann Lee"   | `"ANN  lee"`
  bob      | "Bob Tan"   | `"'Bob Tan'"`
  renee    | "Renée Roy" | "=?utf-8?Q?RENE=CC=81E?=\n Roy"
  missing  | ""          | `" "`
}

table ReplyTo | field: Str {
  missing     | ""
  site        | "Reply-To: info@c.org\n"
  list        | "Reply-To: consult@m.org\n"
}

table Stamp | field: Str {
  first_id  | "Message-ID: <1@c.org>"
  second_id | "Message-ID: <2@c.org>"
  date_only | "Date: 4 Jan 2027 10:00 Z"
}

data Mail { address: Address, name: Name, is_respelled: Bool, reply_to: ReplyTo, stamp: Stamp }

fn Mail.written(self) -> Text {
  name = if @is_respelled { @name.respelled } else { @name.plain }
  "From: {name} <{@address.written}>\n{@reply_to.field}{@stamp.field}\n\nI object."
}

fn Mail.as_sent(self, run: [Mail]) -> Mail {
  reply_tos = run
    .filter(other => other.address == @address and other.name == @name and other.stamp == @stamp)
    .map(other => other.reply_to)
  was_added = reply_tos.has(:missing) and not (reply_tos.has(:site) and reply_tos.has(:list))
  if was_added { Mail { ..self, reply_to: :missing } } else { self }
}

fn Mail.sender(self, run: [Mail]) -> (Address, ReplyTo, Name) {
  neighbors = run.filter(other => other.address == @address and other.reply_to == @reply_to)
  names = Name.all.count(name => name != :missing and neighbors.any(other => other.name == name))
  goes_by_name = names >= 3 or (@address != :ordinary and @reply_to == :missing)
  (@address, @reply_to, if goes_by_name { @name } else { :missing })
}

// Few short lists would have a shared address or a relayed copy by chance.
type Delivery =
  | single(Mail)
  | under_three_names(Mail)
  | with_and_without_reply_to(Mail)
  | under_three_names_and_without_reply_to(Mail)

fn Delivery.mails(self) -> List<Mail> {
  match self {
    :single(mail) => [mail]
    :under_three_names(mail) => [Name.ann, :bob, :renee].map(name => Mail { ..mail, name })
    :with_and_without_reply_to(mail) => [mail, Mail { ..mail, reply_to: :missing }]
    :under_three_names_and_without_reply_to(mail) =>
      Delivery.under_three_names(mail).mails() + [Mail { ..mail, reply_to: :missing }]
  }
}

test "senders and duplicates are those of a slow model" (deliveries: List<Delivery>) {
  run = deliveries.flat_map(delivery => delivery.mails())
  originals = run.map(mail => mail.as_sent(run))

  // A name counts toward the three both with a Reply-To that it gained and without.
  senders = originals.map(mail => mail.sender(run + originals))

  responses = collected(run.map(mail => mail.written()))
  expect responses.sum(response => response.sources.size) == run.size
  places = List.filled_by(run.size, at => {
    responses.find_where(response => response.sources.has("box{at}")) else panic("a copy was lost")
  })

  for i in 0..run.size {
    expect responses[places[i]].author.contains("reply to") == (originals[i].reply_to != :missing)
    for j in 0..i {
      is_one_sender = senders[i] == senders[j]
      expect (responses[places[i]].sender == responses[places[j]].sender) == is_one_sender
      expect (places[i] == places[j]) == (is_one_sender and run[i].stamp == run[j].stamp)
    }
  }
}

fn name_in(author: Str) -> Name {
  Name.all.first_where(name => author.lower_ascii().contains(name.name[..3])) else :missing
}

test "each name among a message's copies is given once, as its author or in a warning" (
  deliveries: List<Delivery>,
) {
  run = deliveries.flat_map(delivery => delivery.mails())
  for response in collected(run.map(mail => mail.written())) {
    names = response.sources.map(source => {
      run[source.trim_prefix("box").to_int() else panic("unexpected: {source}")].name
    })

    others = response.warnings.map(warning => {
      author = warning.strip_prefix("Another copy is from: ") else panic("unexpected: {warning}")
      name_in(author)
    })

    expect name_in(response.author) == names[0]
    expect others.sorted_by(name => Int(name))
      == Name.all.filter(name => names.has(name) and name != names[0] and name != :missing)
  }
}

test "a Message-ID counts even if it lacks its angle brackets" {
  header = "From: ann@a.org\nMessage-ID: 1@a.org"
  expect collected(["{header}\n\nI object.", "{header}\n\nI object.\n\nScanned."]).size == 1
}

table IdForm | written: Str {
  bracketed  | "<ID>"
  folded     | "\n <ID>"
  commented  | "<ID> (added by postmaster)"
  bare       | "ID"
  spaced     | "\n\tID "
}

test "copies are one message if their IDs are the same, however those are written" (
  copies: List<(IdForm, u8)>,
) {
  ids = copies.map(((_, number)) => "{number % 3}@a.org")
  messages = List.filled_by(copies.size, at => {
    "From: ann@a.org\nMessage-ID: {copies[at].0.written.replace("ID", ids[at])}\n\nNo.\n\nFooter {at}"
  })

  expect collected(messages).size == Set.of(ids).size
}

test "a placeholder for an ID doesn't make two messages one" {
  header = "From: ann@a.org\nMessage-ID: {each("", "null", "<>", "made by form@a.org")}"
  expect collected(["{header}\n\nI agree.", "{header}\n\nI object."]).size == 2
}
