// Writes the mailboxes that the end-to-end tests read.
import ../samples { birds, marsh }

// Returns one message of a mailbox. Its header only has the optional fields that are given.
pub fn mail(
  author: Str,
  paragraphs: [Text],
  id: Int? = none,
  day: Int? = none,
  reply_to: Str? = none,
  subject: Str = "Road",
  content_type: Str? = none,
  envelope: Str = "x@example.org",
) -> Text {
  var header = "From {envelope} Mon Jan  4 10:00:00 2027\nFrom: {author}\n"
  if day is some(number) { header.add("Date: {number} Jan 2027 10:00:00 +0000\n") }
  header.add("Subject: {subject}\n")
  if id is some(number) { header.add("Message-ID: <{number}@example.org>\n") }
  if reply_to is some(addresses) { header.add("Reply-To: {addresses}\n") }
  if content_type is some(kind) { header.add("Content-Type: {kind}\n") }
  "{header}\n{paragraphs.join("\n\n")}\n\n"
}

pub const two_versions = "multipart/alternative; boundary=b"

// Returns the body of a message whose content type is `two_versions`.
pub fn in_two_versions(plain: Str, html: Str) -> List<Text> {
  ["--b\nContent-Type: text/plain\n\n{plain}\n--b\nContent-Type: text/html\n\n{html}\n--b--"]
}

pub const road_letter: List<Text> = [marsh, birds]

// Returns a mailbox with that letter from each author, each with its own day and Message-ID.
pub fn road_letters(authors: [Text], reply_to: Str? = none) -> Text {
  List
    .filled_by(
      authors.size,
      at => mail(authors[at], road_letter, id: at, day: at + 1, reply_to: reply_to),
    )
    .join("")
}

pub const respondents: List<Text> = [
  "Ann Lee <ann@example.org>",
  "Bob Tan <bob@example.org>",
  "Cy Young <cy@example.org>",
  "Dee Cole <dee@example.org>",
  "Ed Fox <ed@example.org>",
  "Flo Gray <flo@example.org>",
]

// Returns a mailbox with the first text from Ann, the second from Bob, and so on.
pub fn replies(texts: [List<Text>]) -> Text {
  List
    .filled_by(texts.size, at => mail(respondents[at], texts[at], id: at + 1, day: at + 4))
    .join("")
}

pub const against_bypass =
  "I oppose the bypass because it would drain the last salt marsh on our coast."

pub const watched = "I have watched birds there for forty years."
pub const copies_differ = "Its copies differ, so the paragraphs of them all are used"

pub const on_route = "Do you agree with the route?"
pub const on_survey = "What do you think of the environmental survey of the marsh?"
pub const on_lorries = "Should lorries use the old road?"
pub const our_questions = "{on_route}\n\n{on_survey}\n\n{on_lorries}\n"
pub const opposed = "I oppose the new road because it would drain the last salt marsh."
pub const winter = "The survey was made in winter and so it missed every nesting bird."

pub const six_questions = """
  Do you agree with the route?

  Is the survey good enough?

  Should lorries use the old road?

  Should there be a toll?

  Should there be a cycle path?

  Should work start this year?
  """

pub const two_questions = "Do you support the bypass?\n\nWhat else should we consider?\n"
