import codec
import unicode
import ./samples

fn decoded(message: Str) -> Response { Response.decode(message, "inbox:1") }

fn Response.texts(self) -> List<Text> { prose.texts(@paragraphs) }

test "folded and encoded headers are decoded" {
  message = """
    From: =?utf-8?Q?Ren=C3=A9e?=
     <Renee@Example.org>
    Subject: The marsh
    \t=?iso-8859-1?B?Y2Fm6Q==?=
    Date: Mon, 4 Jan 2027 11:00:00 +0100
    Message-ID:
     <1@example.org>

    Keep it
    open.

    Renée
    """
  expect decoded(message.replace("\n", each("\n", "\r\n"))) == Response {
    sender: Sender { address: "renee@example.org" },
    name: "renée",
    author: "Renée <Renee@Example.org>",
    message_id: "1@example.org",
    date: "2027-01-04T10:00:00Z",
    subject: "The marsh café",
    paragraphs: samples.plain(["Keep it open.", "Renée"]),
    sources: ["inbox:1"],
  }
}

test "the same words come out of each encoding" {
  response = decoded(
    each(
      "Content-Transfer-Encoding: quoted-printable\n\nThe ca=\nf=C3=A9\n\nAnn",
      "Content-Transfer-Encoding: base64\n\nVGhlIGNhZsOp\nCgpBbm4=\n",
      "Content-Type: text/plain; charset=latin1\nContent-Transfer-Encoding: quoted-printable\n\n"
        + "The caf=E9\n\nAnn",
      "Content-Type: text/plain; format=flowed; delsp=Yes\r\n\r\nThe  \r\nca \r\nfé\r\n\r\nAnn",
      "Content-Type: text/html\n\n<style>x</style><p>The\n\n<b>c</b>af&eacute;<p>Ann",
      "Content-Type: text/html\n\n<div>The</div><div>café</div><div><br></div><div>Ann</div>",
    )
  )
  expect response.texts() == ["The café", "Ann"]
  expect response.warnings.is_empty()
}

test "words are only joined across lines where the message says so" {
  response = decoded(
    each(
      "Content-Type: text/plain; format=flowed\n\nnot \nable\n-- \nAnn",
      "Content-Type: text/plain; delsp=yes\n\nnot \nable\n-- \nAnn",
      "Content-Type: text/plain; format=flowed; delsp=yes\n\nnot  \nable\n-- \nAnn",
      "Content-Type: text/html\n\nnot<br>able<td>--</td>Ann",
    )
  )
  expect response.texts() == ["not able -- Ann"]
}

test "HTML's headings and blank lines end paragraphs, and its scripts aren't text" {
  response = decoded("Content-Type: text/html\n\n<h1>Road</h1>No.<script>x()</script><br><br>Ann")
  expect response.texts() == ["Road", "No.", "Ann"]
}

test "an attachment with no name is known by its type" {
  expect decoded("Content-Type: image/png\n\nPNG").warnings == ["See the attachment: image/png"]
}

test "any plain text keeps all its words" (lines: List<Text>) {
  text = "Dear\n{lines.join("\n")}"
  response = decoded("Content-Type: text/plain; charset=utf-8\n\n{text}")
  expect prose.words(response.texts()) == unicode.words(unicode.nfc(text))
}

test "one version of the text is read, and attachments are named" {
  response = decoded("""
    Content-Type: multipart/mixed; boundary=outer

    --outer
    Content-Type: multipart/alternative; boundary=inner

    --inner

    Plain
    --inner
    Content-Type: text/html

    <p>Plain <i>Rich
    --inner--
    --outer
    Content-Type: application/pdf; name=map.pdf

    %PDF
    --outer

    Postscript
    --outer--
    """)
  expect response.texts() == ["Plain", "Postscript"]
  expect response.warnings == ["See the attachment: map.pdf"]
}

test "a damaged message keeps its words, and gets a warning" {
  header = each(
    "Content-Type: multipart/mixed; boundary=gone",
    "Content-Type: multipart/mixed",
    "Content-Type: text/plain; charset=martian",
    "Content-Transfer-Encoding: rot26",
    "Subject: wrapped\nwithout an indent\nTo: us",
  )
  response = decoded("{header}\n\nMy café")
  expect response.texts() == ["My café"]
  expect response.warnings.size == 1
}

test "the HTML is read if the plain version is blank" {
  response = decoded("""
    Content-Type: multipart/alternative; boundary=b

    --b
    Content-Type: text/plain


    --b
    Content-Type: text/html

    <p>I object.
    --b--
    """)
  expect response.texts() == ["I object."]
}

// The ways that one section of a message can hold its words.
type Section = plain | html | both | blank_plain_and_html | plain_and_blank_html | blank

fn multipart(kind: Str, parts: [Text]) -> Text {
  inside = parts.map(part => "--{kind}\n{part}\n").join("")
  "Content-Type: multipart/{kind}; boundary={kind}\n\n{inside}--{kind}--"
}

fn Section.holding(self, words: Str) -> Text {
  (plain, html) = ("Content-Type: text/plain\n\n", "Content-Type: text/html\n\n<p>")
  match self {
    :plain => plain + words
    :html => html + words
    :both => multipart("alternative", [plain + words, html + words])
    :blank_plain_and_html => multipart("alternative", ["{plain} \u{a0}\n", html + words])
    :plain_and_blank_html => multipart("alternative", [plain + words, html])
    :blank => plain
  }
}

test "each section's words are read once, whichever version has them" (rest: List<Section>) {
  sections = [Section.plain] + rest
  parts = List.filled_by(sections.size, at => sections[at].holding("part{at}"))
  expected = List
    .filled_by(sections.size, at => at)
    .filter(at => sections[at] != :blank)
    .map(at => "part{at}")
  expect decoded(multipart("mixed", parts)).texts() == expected
}

const flowed = "Content-Type: text/plain; format=flowed; delsp=yes\n\n"

test "a flowed line doesn't run into a reply or a signature" {
  expect decoded("{flowed}> Do you  \n> agree? \nNo, I don't. \n-- \nAnn").texts()
    == ["> Do you agree?", "No, I don't. -- Ann"]
}

table Piece | text: Str {
  word      | "marsh"
  space     | " "
  mark      | ">"
  soft_wrap | ""
}

data FlowedLine { is_quoted: Bool, pieces: List<Piece> }

fn FlowedLine.plain(self) -> Text {
  "{if @is_quoted { "> " } else { "" }}No{@pieces.map(piece => piece.text).join("")}."
}

// Wraps the line as RFC 3676 says, with a space stuffed in after any quote mark.
fn FlowedLine.wrapped(self) -> Text {
  prefix = if @is_quoted { "> " } else { " " }
  pieces = @pieces.map(piece => if piece == :soft_wrap { " \r\n{prefix}" } else { "{piece.text}" })
  "{prefix}No{pieces.join("")}."
}

test "flowed text reads as it did before it was wrapped" (lines: List<FlowedLine>) {
  expect decoded(flowed + lines.map(line => line.wrapped()).join("\r\n")).texts()
    == prose.paragraphs(lines.map(line => line.plain()).join("\n"))
}

test "words that were struck out don't pass for the sender's without a warning" {
  response = decoded("Content-Type: text/html\n\nI do <s>not</s> want the road.")
  expect response.texts() == ["I do not want the road."]
  expect response.warnings == ["Some of its words are struck out"]
}

table Markup | html: Str            | is_struck: Bool {
  bare       | "a"                  | false
  bold       | "<b>a</b>"           | false
  underlined | `<span style="text-decoration: underline">a</span>` | false
  s          | "<s>a</s>"           | true
  strike     | "<STRIKE>a</STRIKE>" | true
  del        | "<del>a</del>"       | true
  styled     | `<span style="color: red; text-decoration:line-through">a</span>` | true
}

test "HTML has a warning exactly if it strikes something out" (pieces: List<Markup>) {
  response = decoded("Content-Type: text/html\n\n{pieces.map(piece => piece.html).join(" ")}")
  expect response.warnings.size == min(pieces.count(piece => piece.is_struck), 1)
  expect prose.words(response.texts()).size == pieces.size
}

// These differ in case, in punctuation or just in how an accent is encoded.
table Word | text: Str     | normalized: Str {
  lower    | "no"          | "no"
  capital  | "No"          | "No"
  stopped  | "no."         | "no."
  composed | "café"        | "café"
  combined | "cafe\u{301}" | "café"
}

// Where a section's HTML stands. Its markup and its transfer encoding aren't words.
type Layout = plain_first | html_first | html_with_images | html_in_pieces

data Versions { plain: List<Word>, html: List<Word>, layout: Layout }

fn html_part(words: [Word]) -> Text {
  source = words.map(word => `<b class="a b">` + "{word.text}</b>").join("&nbsp;")
  "Content-Type: text/html\nContent-Transfer-Encoding: base64\n\n{codec.base64(source)}"
}

fn Versions.written(self) -> Text {
  plain = "Content-Type: text/plain\n\n{@plain.map(word => word.text).join("\n")}"
  half = @html.size / 2
  multipart("alternative", match @layout {
    :plain_first => [plain, html_part(@html)]
    :html_first => [html_part(@html), plain]
    :html_with_images => [
      plain,
      multipart("related", [html_part(@html), "Content-Type: image/png\n\nPNG"]),
    ]
    :html_in_pieces => [
      plain,
      multipart("parallel", [html_part(@html[..half]), html_part(@html[half..])]),
    ]
  })
}

fn Versions.words_to_read(self) -> List<Word> {
  shared = @html.count(word => @plain.any(other => other.normalized == word.normalized))
  if @html.size - shared > shared { @plain + @html } else { @plain }
}

test "each section's plain words are read, and then its HTML's if most of those are new" (
  sections: List<Versions>,
) {
  parts = [Section.plain.holding("Dear")] + sections.map(section => section.written())
  expected = sections.flat_map(section => section.words_to_read()).map(word => word.normalized)
  expect prose.words(decoded(multipart("mixed", parts)).texts())[1..] == expected
}

test "HTML that's too damaged to have words gets a warning if the plain version is blank" {
  html = "Content-Type: text/html\nContent-Transfer-Encoding: base64\n\n?"
  expect decoded(multipart("alternative", [Section.blank.holding(""), html])).warnings.size == 1
}

test "a section only starts over if its HTML is read after a plain version with words" {
  (text, restarts): (Str, List<Size>) = each(("One.\n\nTwo.", [2]), ("", []), ("My own words", []))
  parts: List<Text> = ["\n{text}", "Content-Type: text/html\n\n<p>My own words</p>"]
  expect decoded(multipart("alternative", parts)).restarts == restarts
}
