pub const route = "Do you agree with the route?"
pub const lorries = "Should lorries use the old road?"
pub const ours = "{route}\n\n{lorries}"

pub fn parsed(file: Str) -> Questions {
  Questions.parse(file) catch _ { panic("the questions are valid") }
}

// Returns the pieces of a paragraph, with just the number for each question or label.
fn cut_up(text: Str, file: Str = ours) -> List<Text> {
  paragraph = Paragraph.of(text)
  parsed(file).pieces_of(SplitText.of(paragraph)).map(piece => {
    piece.starts.map(question => "<{question}>") else piece.split.words.join(" ")
  })
}

test "each paragraph of the file is a question" {
  expect Questions.parse("{each("", "\u{feff}", "\n")}Do you\r\nagree?\r\n\r\nWhy?").wordings
    == ["Do you agree?", "Why?"]
  expect Questions.parse(each("", " \n\n", "\u{feff}")) fails :no_question
  expect Questions.parse("Do you agree?\n\nWhy?\n\nDo you\nagree?") fails :repeats(3, 1)
}

test "a question is found anywhere in a paragraph" {
  expect cut_up("Hello. {lorries} No. {route} {route} Yes.")
    == ["Hello.", "<2>", "No.", "<1>", "<1>", "Yes."]
}

test "a question that differs at all is the sender's wording" {
  text = each(
    route.lower_ascii(),
    route.replace("?", ""),
    route.replace("the", "the new"),
    route.replace("agree", "> agree"),
    route.replace("agree", ">agree"),
    "{route}No.",
    "({route}",
  )
  expect cut_up(text) == [text]
}

test "a question is found across the marks of quoted lines" {
  mark = each(">", "> ", ">> ", "> > ", "> >")
  expect cut_up("> Well: {mark}Do you agree {mark}with the route? Tick one.")[1..]
    == ["<1>", "Tick one."]
}

test "a question's own > has to be there" {
  file = "Is it 50?\n\nIs it >50?\n\nIs it > 60?"
  expect cut_up("> Is it >50? Is > it 50? Is it > 60? Is it 60?", file)
    == [">", "<2>", "<1>", "<3>", "Is it 60?"]
}

test "a label is found at a paragraph's start or right before its own question" {
  label = each("Q2", "Question 2") + each(".", ":", ")")
  expect cut_up("{label} No.") == ["<2>", "No."]
  expect cut_up("> > {label.replace(" ", " > ")} No.") == ["> >", "<2>", "No."]
  expect cut_up("Yes. {label} {lorries}") == ["Yes.", "<2>", "<2>"]
  expect cut_up("> Yes. {label} > {lorries}") == ["> Yes.", "<2>", ">", "<2>"]
  expect cut_up("Yes. {label} {route}") == ["Yes. {label}", "<1>"]
  expect cut_up("{route} {label} No.") == ["<1>", "{label} No."]
}

test "a label has an exact form, and a number in the file" {
  text = each("Q3.", "Q0.", "Q02.", "q2.", "Q2", "Q2,", "Q2.No", "(Q2)", "Q 2.", "Question 2 is")
  expect cut_up(text) == [text]
}

test "a bare number is a label at a paragraph's start, if its own question comes next" {
  number = each("2.", "2)")
  expect cut_up("{number} {lorries} No.") == ["<2>", "<2>", "No."]
  expect cut_up("> {number} > {lorries}") == [">", "<2>", ">", "<2>"]
  expect cut_up("{number} {route}") == [number, "<1>"]
  expect cut_up("{number} Q2. {lorries}") == [number, "<2>", "<2>"]
  expect cut_up("Yes. {number} {lorries}") == ["Yes. {number}", "<2>"]
}

test "a bare number has an exact form" {
  number = each("2", "2:", "02.", "(2)", "2.1")
  expect cut_up("{number} {lorries}") == [number, "<2>"]
}

test "of two that overlap, the earlier wins, and then the longer" {
  file = "Agree?\n\nAgree? Say why.\n\nwhy. And how?\n\nQ1. Or not?\n\nQ2."
  expect cut_up("Agree? Yes. Agree? Say why. And how?", file) == ["<1>", "Yes.", "<2>", "And how?"]
  expect cut_up("Q1. Or not?", file) == ["<4>"]
  expect cut_up("Q2.", file) == ["<5>"]
  expect cut_up("Yes. Q1: Agree? Say why.", file) == ["Yes. Q1:", "<2>"]
}
