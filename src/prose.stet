// Reads text as paragraphs of words. Mail programs wrap lines as they please, so white space isn't
// part of anyone's wording. Everything else is, including case and punctuation.
import unicode

// Whether a line or a paragraph is quoted from another message.
pub fn is_quoted(text: Str) -> Bool { text.trim_start().starts_with(">") }

// Returns the paragraphs, each on one line with single spaces between its words. A paragraph ends
// at a blank line, and where quoted lines begin or end.
pub fn paragraphs(text: Str) -> List<Text> {
  normalized = unicode.nfc(text)
  var found = List<Text>()
  for block in normalized.lines().split_where(line => unicode.trim(line).is_empty()) {
    for lines in block.chunks_by(line => is_quoted(line)) {
      found.push(lines.flat_map(line => unicode.words(line)).join(" "))
    }
  }

  found
}

pub fn words(passage: [Text]) -> List<Str> {
  passage.flat_map(paragraph => paragraph.words().list())
}

test "wrapping, spacing and the way an accent is encoded make no difference" {
  expect paragraphs("\n  Save the\r\ncaf\u{65}\u{301},\u{a0}please. \n \t\n\nAnn")
    == ["Save the café, please.", "Ann"]
  expect paragraphs(each("", " \n\n")).is_empty()
}

test "a reply is kept apart from what it quotes" {
  expect paragraphs("> Do you\n> agree?\nNo.") == ["> Do you > agree?", "No."]
}

test "no word is lost or reordered" (lines: List<Text>) {
  text = "Dear\n{lines.join("\n")}"
  expect words(paragraphs(text)) == unicode.words(unicode.nfc(text))
}
