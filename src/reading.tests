import ./questions { lorries, ours, parsed, route }
import ./samples

fn cuts_of(text: Str, file: Str = ours) -> List<Cut> {
  parsed(file).cut_each(samples.plain(prose.paragraphs(text)))
}

fn sorted_out(text: Str, ignored: [Text] = []) -> Contents {
  Contents.of(cuts_of(text), [], Set(), ignored)
}

fn Contents.shown(self) -> List<Text> {
  @own.map(paragraph => "{paragraph.question} {paragraph.text}")
}

test "words are under the last question that was found, or none" {
  expect sorted_out("Dear Sir,\n\nHi. {lorries} No.\n\nNever.\n\nQ1.\n\nYes.\n\nAnn").shown()
    == ["0 Dear Sir,", "0 Hi.", "2 No.", "2 Never.", "1 Yes.", "1 Ann"]
}

test "a bare number in a paragraph of its own isn't a label" {
  number = each("2.", "2)")
  expect sorted_out("{number}\n\n{lorries}").shown() == ["0 {number}"]
}

test "the pieces of a quoted paragraph stay quoted, and those with only marks go" {
  answers = sorted_out("> Hello\n> {route} Tick one.\n>\n> Q2.\n> {lorries}\n>\nNo.\n>")
  expect answers.shown() == ["0 > Hello >", "1 > Tick one. > >", "2 No.", "2 >"]
  expect answers.own.map(paragraph => paragraph.is_quoted) == [true, true, false, true]
}

test "an answer isn't quoted just because it begins with >" {
  text = each(">50 of us do.", ">")
  expect sorted_out("{route} {text}").own == [Paragraph { text, question: 1 }]
}

test "an ignored paragraph starts its questions, and a piece is never ignored" {
  ignored: List<Text> = ["{route} Tick one.", "Tick one.", "Q2."]
  text = "{route} Tick one.\n\nYes.\n\nQ2.\n\nNo.\n\nQ1. Tick one."
  expect sorted_out(text, ignored).shown() == ["1 Yes.", "2 No.", "1 Tick one."]
}

test "a label inside a paragraph warns once for each number" {
  expect label_warnings(cuts_of("Yes. Q2. No, as in Question 2: and\n\n> in Q1) and Q3."))
    == ["Question 2 may start inside a paragraph", "Question 1 may start inside a paragraph"]

  question = "If you said no to Q1: why?"
  expect label_warnings(cuts_of("Hi. {question}", question)).is_empty()
}

// What a sender may write, and the question that they mean to start by it.
table Phrase     | text: Str               | starts: Int | label: Int {
  own            | "I object."             | 0           | 0
  near_miss      | "Do you agree with the" | 0           | 0
  first          | route                   | 1           | 0
  second         | lorries                 | 2           | 0
  labeled_second | "Question 2) {lorries}" | 2           | 0
  first_label    | "Q1."                   | 0           | 1
  first_number   | "1."                    | 0           | 0
  second_number  | "2)"                    | 0           | 0
}

data Block { opening: Phrase, rest: List<Phrase>, is_quoted: Bool, is_ignored: Bool }

test "whatever people write, their own words are kept under the questions that they meant" (
  blocks: List<Block>,
) {
  var paragraphs = List<Text>(), ignored = List<Text>()
  var expected = List<(Int, Bool, Text)>(), question = 0, has_stray = false
  for number, block in blocks {
    phrases = [block.opening] + block.rest
    for at, phrase in phrases {
      if at == 0 and phrases is [:first_number, :first, ..] | [:second_number, :second, ..] {
        continue
      }

      is_label = phrase.label > 0 and (at == 0 or phrases.get(at + 1) == :first)
      if is_label or phrase.starts > 0 {
        question = max(phrase.starts, phrase.label)
        continue
      }

      has_stray = has_stray or phrase.label > 0
      if block.is_ignored { continue }
      for word in phrase.text.words() { expected.push((question, block.is_quoted, word)) }
    }

    // A quoted paragraph has a word on each line, and an ignored one is unlike the others.
    ending = if block.is_ignored { " banner{number}" } else { "" }
    text = phrases.map(phrase => phrase.text).join(" ") + ending
    paragraphs.push(if block.is_quoted { "> " + text.replace(" ", " > ") } else { text })
    if block.is_ignored { ignored.push(paragraphs[number]) }
  }

  answers = sorted_out(paragraphs.join("\n\n"), ignored)
  expect label_warnings(cuts_of(paragraphs.join("\n\n"))).is_empty() != has_stray
  expect expected == answers.own.flat_map(paragraph => {
    words = paragraph.text.words().filter(word => word != ">")
    words.map(word => (Int(paragraph.question), paragraph.is_quoted, "{word}"))
  })
}
