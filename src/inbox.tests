fn collected(messages: [Text]) -> List<Response> {
  var inbox = Inbox.new()
  for at, message in messages { inbox.add(Response.decode(message, "box{at}")) }
  inbox.responses()
}

test "a message that took two routes counts once" {
  header = each("From: ann@a.org\nMessage-ID: <1@a.org>", "From: ann@a.org")
  responses =
    collected(["{header}\n\nI object.", "Received: by b\n{header}\r\n\r\nI\r\nobject.\r\n"])
  expect responses.map(response => response.sources) == [["box0", "box1"]]
  expect responses[0].warnings.is_empty()
}

test "copies that differ count once, and lose nothing" {
  header = "From: ann@a.org\nMessage-ID: <1@a.org>\nSubject:"
  responses = collected(["{header} No\n\nI object.", "{header} [EXT] No\n\nI object.\n\nScanned."])
  expect responses.map(response => response.paragraphs) == [["I object.", "Scanned."]]
  expect responses[0].warnings.has("Another copy has the subject: [EXT] No")
}

test "different messages with the same text both count" {
  (first, second) = each(
    ("From: ann@a.org\nMessage-ID: <1@c.org>", "From: bob@a.org\nMessage-ID: <1@c.org>"),
    ("From: ann@a.org\nMessage-ID: <1@c.org>", "From: ann@a.org\nMessage-ID: <2@c.org>"),
    ("Message-ID: <>\nDate: 4 Jan 2027 10:00 Z", "Message-ID: <>\nDate: 5 Jan 2027 10:00 Z"),
    ("Subject: Roads", "Subject: Rail"),
  )
  expect collected(["{first}\n\nI object.", "{second}\n\nI object."]).size == 2
}

test "without an ID, one changed word makes another message" {
  expect collected(["From: ann@a.org\n\nI agree.", "From: ann@a.org\n\nI object."]).size == 2
}

test "responses come out by date" {
  responses =
    collected(["Date: 4 Jan 2027 09:00 -0500\n\nlate", "Date: 4 Jan 2027 10:00 Z\n\nearly"])
  expect responses.map(response => response.paragraphs) == [["early"], ["late"]]
}
