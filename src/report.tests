import unicode/wrapping
import ./grouping { Campaign }
import ./samples { answered_by, birds, marsh, plain, sent_by, under }

test "the letter is given once, and then what each sender did" {
  campaign = Campaign {
    letter: plain([marsh, birds]),
    responses: [
      sent_by("Ann", "{marsh}\n\n{birds}"),
      sent_by("Ann", "{marsh.replace("new", "ugly")}\n\nI farm."),
    ],
  }

  text = render(Grouping { campaigns: [campaign], individuals: [sent_by("Bob", "Build it.")] })
  expect text == """
    Campaign    Senders  Responses  Letter
    1                 1          2  I oppose the new road because it would drain th…
    individual        1          1

    === Campaign 1: 1 sender ===
      1.         I oppose the new road because it would drain the last salt marsh on
                 our coast.
      2.         Thousands of wading birds winter there, and they have nowhere else
                 to go.

    Ann
      unchanged

    Ann
      edited     I oppose the [-new-] \{+ugly+} road because it would …
      added      I farm.
      omitted    paragraph 2

    === Individual responses: 1 sender ===

    Bob
      added      Build it.

    """
}

test "the questions have an overview, and each row says which it's under" {
  campaign = Campaign {
    letter: under([(0, "Sir,"), (2, "No."), (1, marsh)]),
    responses: [
      answered_by("Ann", [(0, "Sir,"), (1, marsh.replace("new", "ugly")), (1, "I farm.")]),
    ],
  }

  turnouts = [
    Turnout { wording: "Why?", senders: 1, responses: 2 },
    Turnout { wording: birds, senders: 0, responses: 0 },
  ]
  expect render(Grouping { campaigns: [campaign] }, turnouts) == """
    Campaign    Senders  Responses  Letter
    1                 1          1  Sir, No. I oppose the new road because it would…
    individual        0          0

    Question  Senders  Responses  Wording
    1               1          2  Why?
    2               0          0  Thousands of wading birds winter there, and the…

    === Campaign 1: 1 sender ===
      1.         Sir,
      2.         [Q2] No.
      3.         [Q1] I oppose the new road because it would drain the last salt
                 marsh on our coast.

    Ann
      edited     [Q1] I oppose the [-new-] \{+ugly+} road because it would …
      added      [Q1] I farm.
      omitted    [Q2] paragraph 2

    === Individual responses: 0 senders ===

    """
}

test "control characters don't reach the terminal, and a long word isn't cut" {
  link = "x".repeat(200)
  text = render(Grouping { campaigns: [], individuals: [sent_by("\u{1b}[2J", "\u{1b}[2J {link}")] })
  expect not text.contains("\u{1b}") and text.contains(link)
}

test "a response has its sender, date, subject, sources and warnings" {
  response = Response {
    ..sent_by("Ann", ""),
    date: "2027-01-04",
    subject: "Road",
    warnings: ["See a.pdf"],
    sources: ["a:1", "b:9"],
  }

  expect entry(response, [])
    == "\nAnn | 2027-01-04 | Road | a:1, b:9\n  empty\n  warning    See a.pdf\n"
}

type Piece = narrow(Width) | wide(Width) | space | no_break_space
type Width = Int where 1 <= it <= 70

test "rows are wrapped as the library would" (pieces: List<Piece>) {
  text = pieces
    .map(piece => match piece {
      :narrow(count) => "{"x".repeat(count)} "
      :wide(count) => "{"道".repeat(count)} "
      :space => " "
      :no_break_space => "a\u{a0}b"
    })
    .join("")
  lines = wrapping.at_spaces(text, 67.0, line => F64(unicode.display_width(line)))
  expected = "  added      " + lines.join("\n             ")
  expect row("added", text) == "{expected.trim_end()}\n"
}
