import ./samples

const route = "Do you agree with the route?"
const lorries = "Should lorries use the old road?"
const ours = "{route}\n\n{lorries}"

fn parsed(file: Str) -> Questions {
  Questions.parse(file) catch _ { panic("the questions are valid") }
}

// Returns the pieces of a paragraph, with just the number for each question or label.
fn cut_up(text: Str, file: Str = ours) -> List<Text> {
  paragraph = Paragraph.of(text)
  parsed(file).cut(SplitText.of(paragraph)).map(piece => {
    piece.starts.map(question => "<{question}>") else piece.split.words.join(" ")
  })
}

test "each paragraph of the file is a question" {
  expect Questions.parse("{each("", "\u{feff}", "\n")}Do you\r\nagree?\r\n\r\nWhy?").wordings
    == ["Do you agree?", "Why?"]
  expect Questions.parse(each("", " \n\n", "\u{feff}")) fails :no_question
  expect Questions.parse("Do you agree?\n\nWhy?\n\nDo you\nagree?") fails :repeats(3, 1)
}

test "a question is found anywhere in a paragraph" {
  expect cut_up("Hello. {lorries} No. {route} {route} Yes.")
    == ["Hello.", "<2>", "No.", "<1>", "<1>", "Yes."]
}

test "a question that differs at all is the sender's wording" {
  text = each(
    route.lower_ascii(),
    route.replace("?", ""),
    route.replace("the", "the new"),
    route.replace("agree", "> agree"),
    route.replace("agree", ">agree"),
    "{route}No.",
    "({route}",
  )
  expect cut_up(text) == [text]
}

test "a question is found across the marks of quoted lines" {
  mark = each(">", "> ", ">> ", "> > ", "> >")
  expect cut_up("> Well: {mark}Do you agree {mark}with the route? Tick one.")[1..]
    == ["<1>", "Tick one."]
}

test "a question's own > has to be there" {
  file = "Is it 50?\n\nIs it >50?\n\nIs it > 60?"
  expect cut_up("> Is it >50? Is > it 50? Is it > 60? Is it 60?", file)
    == [">", "<2>", "<1>", "<3>", "Is it 60?"]
}

test "a label is found at a paragraph's start or right before its own question" {
  label = each("Q2", "Question 2") + each(".", ":", ")")
  expect cut_up("{label} No.") == ["<2>", "No."]
  expect cut_up("> > {label.replace(" ", " > ")} No.") == ["> >", "<2>", "No."]
  expect cut_up("Yes. {label} {lorries}") == ["Yes.", "<2>", "<2>"]
  expect cut_up("> Yes. {label} > {lorries}") == ["> Yes.", "<2>", ">", "<2>"]
  expect cut_up("Yes. {label} {route}") == ["Yes. {label}", "<1>"]
  expect cut_up("{route} {label} No.") == ["<1>", "{label} No."]
}

test "a label has an exact form, and a number in the file" {
  text = each("Q3.", "Q0.", "Q02.", "q2.", "Q2", "Q2,", "Q2.No", "(Q2)", "Q 2.", "Question 2 is")
  expect cut_up(text) == [text]
}

test "a bare number is a label at a paragraph's start, if its own question comes next" {
  number = each("2.", "2)")
  expect cut_up("{number} {lorries} No.") == ["<2>", "<2>", "No."]
  expect cut_up("> {number} > {lorries}") == [">", "<2>", ">", "<2>"]
  expect cut_up("{number} {route}") == [number, "<1>"]
  expect cut_up("{number} Q2. {lorries}") == [number, "<2>", "<2>"]
  expect cut_up("Yes. {number} {lorries}") == ["Yes. {number}", "<2>"]
  expect sorted_out("{number}\n\n{lorries}").shown() == ["0 {number}"]
}

test "a bare number has an exact form" {
  number = each("2", "2:", "02.", "(2)", "2.1")
  expect cut_up("{number} {lorries}") == [number, "<2>"]
}

test "of two that overlap, the earlier wins, and then the longer" {
  file = "Agree?\n\nAgree? Say why.\n\nwhy. And how?\n\nQ1. Or not?\n\nQ2."
  expect cut_up("Agree? Yes. Agree? Say why. And how?", file) == ["<1>", "Yes.", "<2>", "And how?"]
  expect cut_up("Q1. Or not?", file) == ["<4>"]
  expect cut_up("Q2.", file) == ["<5>"]
  expect cut_up("Yes. Q1: Agree? Say why.", file) == ["Yes. Q1:", "<2>"]
}

fn sorted_out(text: Str, ignored: [Text] = []) -> Answers {
  parsed(ours).sort(samples.plain(prose.paragraphs(text)), ignored)
}

fn Answers.shown(self) -> List<Text> {
  @paragraphs.map(paragraph => "{paragraph.question} {paragraph.text}")
}

test "words are under the last question that was found, or none" {
  expect sorted_out("Dear Sir,\n\nHi. {lorries} No.\n\nNever.\n\nQ1.\n\nYes.\n\nAnn").shown()
    == ["0 Dear Sir,", "0 Hi.", "2 No.", "2 Never.", "1 Yes.", "1 Ann"]
}

test "the pieces of a quoted paragraph stay quoted, and those with only marks go" {
  answers = sorted_out("> Hello\n> {route} Tick one.\n>\n> Q2.\n> {lorries}\n>\nNo.\n>")
  expect answers.shown() == ["0 > Hello >", "1 > Tick one. > >", "2 No.", "2 >"]
  expect answers.paragraphs.map(paragraph => paragraph.is_quoted) == [true, true, false, true]
}

test "an answer isn't quoted just because it begins with >" {
  text = each(">50 of us do.", ">")
  expect sorted_out("{route} {text}").paragraphs == [Paragraph { text, question: 1 }]
}

test "an ignored paragraph starts its questions, and a piece is never ignored" {
  ignored: List<Text> = ["{route} Tick one.", "Tick one.", "Q2."]
  text = "{route} Tick one.\n\nYes.\n\nQ2.\n\nNo.\n\nQ1. Tick one."
  expect sorted_out(text, ignored).shown() == ["1 Yes.", "2 No.", "1 Tick one."]
}

test "a label inside a paragraph warns once for each number" {
  expect sorted_out("Yes. Q2. No, as in Question 2: and\n\n> in Q1) and Q3.").warnings
    == ["Question 2 may start inside a paragraph", "Question 1 may start inside a paragraph"]

  question = "If you said no to Q1: why?"
  expect parsed(question).sort(samples.plain(["Hi. {question}"]), []).warnings.is_empty()
}

// What a sender may write, and the question that they mean to start by it.
table Phrase     | text: Str               | starts: Int | label: Int {
  own            | "I object."             | 0           | 0
  near_miss      | "Do you agree with the" | 0           | 0
  first          | route                   | 1           | 0
  second         | lorries                 | 2           | 0
  labeled_second | "Question 2) {lorries}" | 2           | 0
  first_label    | "Q1."                   | 0           | 1
  first_number   | "1."                    | 0           | 0
  second_number  | "2)"                    | 0           | 0
}

data Block { opening: Phrase, rest: List<Phrase>, is_quoted: Bool, is_ignored: Bool }

test "whatever people write, their own words are kept under the questions that they meant" (
  blocks: List<Block>,
) {
  var paragraphs = List<Text>(), ignored = List<Text>()
  var expected = List<(Int, Bool, Text)>(), question = 0, has_stray = false
  for number, block in blocks {
    phrases = [block.opening] + block.rest
    for at, phrase in phrases {
      if at == 0 and phrases is [:first_number, :first, ..] | [:second_number, :second, ..] {
        continue
      }

      is_label = phrase.label > 0 and (at == 0 or phrases.get(at + 1) == :first)
      if is_label or phrase.starts > 0 {
        question = max(phrase.starts, phrase.label)
        continue
      }

      has_stray = has_stray or phrase.label > 0
      if block.is_ignored { continue }
      for word in phrase.text.words() { expected.push((question, block.is_quoted, word)) }
    }

    // A quoted paragraph has a word on each line, and an ignored one is unlike the others.
    ending = if block.is_ignored { " banner{number}" } else { "" }
    text = phrases.map(phrase => phrase.text).join(" ") + ending
    paragraphs.push(if block.is_quoted { "> " + text.replace(" ", " > ") } else { text })
    if block.is_ignored { ignored.push(paragraphs[number]) }
  }

  answers = sorted_out(paragraphs.join("\n\n"), ignored)
  expect answers.warnings.is_empty() != has_stray
  expect expected == answers.paragraphs.flat_map(paragraph => {
    words = paragraph.text.words().filter(word => word != ">")
    words.map(word => (Int(paragraph.question), paragraph.is_quoted, "{word}"))
  })
}
