// Reads text as paragraphs of words. Mail programs wrap lines as they please, so white space isn't
// part of anyone's wording. Everything else is, including case and punctuation.
import unicode

// Whether a line or a paragraph is quoted from another message.
pub fn is_quoted(text: Str) -> Bool { text.trim_start().starts_with(">") }

// The number of one of the consultation's questions, or `no_question`, which sorts before them all.
pub type Question = Size

pub const no_question = 0

// A paragraph of a response or a letter, and the question that it's under, if any.
pub data Paragraph { text: Text, is_quoted: Bool = false, question: Question = no_question }

pub Paragraph is Ordered

pub fn Paragraph.of(take text: Text) -> Paragraph { Paragraph { is_quoted: is_quoted(text), text } }

pub fn texts(passage: [Paragraph]) -> List<Text> { passage.map(paragraph => paragraph.text) }

pub fn texts_under(passage: [Paragraph], question: Question) -> List<Text> {
  passage.filter(paragraph => paragraph.question == question).map(paragraph => paragraph.text)
}

// Returns the paragraphs by question, with none first. Those under one question stay in order.
pub fn by_question(take passage: List<Paragraph>) -> List<Paragraph> {
  claim is_permutation(result, old passage)
  claim result.sorted((a, b) => a.question < b.question)
  claim keeps_ties(result, old passage, (a, b) => a.question < b.question)
  claim if (every paragraph in old passage { paragraph.question == no_question }) {
    result == old passage
  }

  passage.sort_by_int(paragraph => paragraph.question)
  passage
}

// Returns the words of each paragraph, which ends at a blank line, and where quoted lines begin or
// end.
fn paragraph_words(lines: [Str]) -> List<List<Str>> {
  claim result.flat_map(found => found) == lines.flat_map(line => unicode.words(line))
  claim every found in result { not found.is_empty() }

  var found = List<List<Str>>(), was_quoted: Bool? = none
  for at, line in lines {
    invariant found.flat_map(each => each) == lines[..at].flat_map(done => unicode.words(done))
    invariant was_quoted is none or not found.is_empty()

    line_words = unicode.words(line)
    if line_words.is_empty() {
      was_quoted = none
    } else if was_quoted == is_quoted(line) {
      found[found.size - 1] += line_words
    } else {
      found.push(line_words)
      was_quoted = is_quoted(line)
    }
  }

  found
}

proof fn joining_in_two_steps(groups: [List<List<u8>>]) {
  require every group in groups { not group.is_empty() }
  claim groups.map(group => group.join(" ")).join(" ") == groups.flat_map(group => group).join(" ")

  if groups.size > 1 {
    last = groups.size - 1
    joining_in_two_steps(groups[..last])
  }
}

// Returns the paragraphs, each on one line with single spaces between its words.
pub fn paragraphs(text: Str) -> List<Text> {
  // No word is lost, added, changed or moved.
  claim result.join(" ")
    == unicode.nfc(text).lines().flat_map(line => unicode.words(line)).join(" ")

  normalized = unicode.nfc(text)
  groups = paragraph_words(normalized.lines())
  proof joining_in_two_steps(groups)
  groups.map(group => group.join(" "))
}

pub fn words(passage: [Text]) -> List<Str> {
  claim result == passage.flat_map(paragraph => paragraph.word_list())

  passage.flat_map(paragraph => paragraph.words().list())
}

test "wrapping, spacing and the way an accent is encoded make no difference" {
  expect paragraphs("\n  Save the\r\ncaf\u{65}\u{301},\u{a0}please. \n \t\n\nAnn")
    == ["Save the café, please.", "Ann"]
  expect paragraphs(each("", " \n\n")).is_empty()
}

test "a reply is kept apart from what it quotes" {
  expect paragraphs("> Do you\n> agree?\nNo.") == ["> Do you > agree?", "No."]
}

test "no word is lost or reordered" (lines: List<Text>) {
  text = "Dear\n{lines.join("\n")}"
  expect words(paragraphs(text)) == unicode.words(unicode.nfc(text))
}

table Line | text: Str {
  empty    | ""
  spaces   | " \t\u{a0}"
  own      | "I object."
  indented | "  to it"
  quoted   | " > Do you"
}

test "paragraphs end where a plain model says" (lines: List<Line>) {
  expected = lines
    .split_where(line => line is :empty | :spaces)
    .flat_map(block => block.chunks_by(line => line == :quoted))
    .map(run => run.map(line => line.text.trim()).join(" "))
  expect paragraphs(lines.map(line => line.text).join(each("\n", "\r\n"))) == expected
}
