import ./grouping { Campaign }
import ./samples { birds, marsh, sent_by }

test "the letter is given once, and then what each sender did" {
  campaign = Campaign {
    letter: [marsh, birds],
    responses: [
      sent_by("Ann", "{marsh}\n\n{birds}"),
      sent_by("Ann", "{marsh.replace("new", "ugly")}\n\nI farm."),
    ],
  }

  text = render(Grouping { campaigns: [campaign], individuals: [sent_by("Bob", "Build it.")] })
  expect text == """
    Campaign    Senders  Responses  Letter
    1                 1          2  I oppose the new road because it would drain th…
    individual        1          1

    === Campaign 1: 1 sender ===
      1.         I oppose the new road because it would drain the last salt marsh on
                 our coast.
      2.         Thousands of wading birds winter there, and they have nowhere else
                 to go.

    Ann
      unchanged

    Ann
      edited     I oppose the [-new-] \{+ugly+} road because it would …
      added      I farm.
      omitted    paragraph 2

    === Individual responses: 1 sender ===

    Bob
      added      Build it.

    """
}

test "control characters don't reach the terminal, and a long word isn't cut" {
  link = "x".repeat(200)
  text = render(Grouping { campaigns: [], individuals: [sent_by("\u{1b}[2J", "\u{1b}[2J {link}")] })
  expect not text.contains("\u{1b}") and text.contains(link)
}
