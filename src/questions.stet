// Finds the consultation's own questions, and their labels, in what people wrote.
import ./prose { Paragraph, Question, no_question }

// One way to start a question: its wording, or a label such as "Q2.".
data Heading { question: Question, words: List<Text>, is_label: Bool }

pub type Questions {
  pub readonly wordings: List<Text>,   // question 1 is first
  headings: Map<Text, List<Heading>>,  // by their first word without its marks, longest first
}

pub type Problem = no_question | repeats(later: Question, earlier: Question)

fn unmarked(word: Str) -> Str { word[word.bytes.skip(0, ">")..] }

fn is_only_marks(word: Str) -> Bool { word.bytes.all(byte => byte == '>') }

fn headings_for(question: Question, wording: Str) -> List<Heading> {
  var headings: List<Heading> = [
    Heading { question, words: wording.words().map(word => copy word), is_label: false },
  ]
  for ending in [".", ":", ")"] {
    headings.push(Heading { question, words: ["Q{question}{ending}"], is_label: true })
    headings.push(Heading { question, words: ["Question", "{question}{ending}"], is_label: true })
  }

  headings
}

// Each paragraph of the text is a question.
pub fn Questions.parse(text: Str) -> Questions {
  wordings = prose.paragraphs(text.trim_prefix("\u{feff}"))
  if wordings.is_empty() { fail Problem.no_question }

  var headings = List<Heading>()
  for at, wording in wordings {
    if wordings[..at].find(wording) is some(earlier) { fail Problem.repeats(at + 1, earlier + 1) }
    headings += headings_for(at + 1, wording)
  }

  headings.sort_by(heading => (-heading.words.join(" ").size, heading.is_label))
  Questions { wordings, headings: headings.group_by(heading => copy unmarked(heading.words[0])) }
}

// The words of a paragraph. If it's quoted, its lines' marks may be among them, or stuck to them.
data Wording { words: List<Str>, is_quoted: Bool }

fn Wording.of(paragraph: Paragraph) -> Wording {
  Wording { words: paragraph.text.words().list(), is_quoted: paragraph.is_quoted }
}

fn Wording.is_mark(self, at: Size) -> Bool {
  @is_quoted and at < @words.size and is_only_marks(@words[at])
}

fn Wording.skip_marks(self, start: Size) -> Size {
  var at = start
  while @is_mark(at) { at += 1 }
  at
}

fn Wording.has_at(self, at: Size, wanted: Str) -> Bool {
  word = @words.get(at) else return false
  if not @is_quoted { return word == wanted }
  word.strip_suffix(wanted) is some(marks) and is_only_marks(marks)
}

// Returns where the heading ends, if it's here word for word.
fn Wording.end_of(self, heading: Heading, start: Size) -> Size? {
  var at = start
  for wanted in heading.words {
    while not @has_at(at, wanted) {
      if not @is_mark(at) { return none }
      at += 1
    }

    at += 1
  }

  at
}

// A heading that a paragraph has, up to the word at `end`.
data Match { question: Question, is_label: Bool, end: Size }

// Returns the headings that start at this word, longest first.
fn Questions.matches(self, wording: Wording, start: Size) -> List<Match> {
  word = wording.words.get(start) else return []
  candidates = @headings.get(unmarked(word)) else return []
  candidates.filter_map(heading => {
    end = try wording.end_of(heading, start)
    Match { question: heading.question, is_label: heading.is_label, end }
  })
}

fn Questions.is_before_own_question(self, wording: Wording, label: Match) -> Bool {
  next = @matches(wording, wording.skip_marks(label.end))
  next.first_where(other => not other.is_label)?.question == label.question
}

// Some of a paragraph's words. They're a question or a label if they start one, or else the
// sender's.
data Piece { wording: Wording, starts: Question? = none }

fn Wording.piece(self, start: Size, end: Size, starts: Question? = none) -> Piece {
  Piece { wording: Wording { words: @words[start..end], is_quoted: @is_quoted }, starts }
}

fn Questions.cut(self, wording: Wording) -> List<Piece> {
  first = wording.skip_marks(0)
  var pieces = List<Piece>(), done: Size = 0
  for at in 0..wording.words.size {
    if at < done { continue }
    matches = @matches(wording, at)
    found = matches.first_where(
      found => not found.is_label or at == first or @is_before_own_question(wording, found)
    ) else continue
    if done < at { pieces.push(wording.piece(done, at)) }
    pieces.push(wording.piece(at, found.end, found.question))
    done = found.end
  }

  if done < wording.words.size { pieces.push(wording.piece(done, wording.words.size)) }
  pieces
}

fn Piece.is_only_marks(self) -> Bool {
  @starts is none and @wording.is_quoted and @wording.words.all(word => is_only_marks(word))
}

// An ignored paragraph still starts the questions that it holds.
fn pieces_to_keep(pieces: [Piece], is_ignored: Bool) -> List<Piece> {
  if is_ignored { return pieces.filter(piece => piece.starts is not none) }
  pieces.filter(piece => pieces.size == 1 or not piece.is_only_marks())
}

fn Wording.under(self, question: Question) -> Paragraph {
  text = @words.join(" ")
  lacks_mark = @is_quoted and not prose.is_quoted(text)
  Paragraph { text: if lacks_mark { "> " + text } else { text }, is_quoted: @is_quoted, question }
}

fn answers_in(pieces: [Piece]) -> List<Paragraph> {
  var answers = List<Paragraph>(), question: Question = no_question
  for piece in pieces {
    match piece.starts {
      some(next) => question = next
      none => answers.push(piece.wording.under(question))
    }
  }

  answers
}

// Returns the question of each label that was left in the sender's wording.
fn Questions.stray_labels(self, pieces: [Piece]) -> List<Question> {
  var strays = List<Question>()
  for piece in pieces {
    if piece.starts is not none { continue }
    for at in 0..piece.wording.words.size {
      for found in @matches(piece.wording, at) {
        if found.is_label { strays.push(found.question) }
      }
    }
  }

  strays
}

// A second version of a text is under no question until it finds one of its own.
fn restart() -> Piece {
  Piece { wording: Wording { words: [], is_quoted: false }, starts: no_question }
}

pub data Answers { paragraphs: List<Paragraph>, warnings: List<Text> }

// Takes the questions and labels out of one copy of a message, along with the ignored paragraphs,
// and puts what's left under its questions.
pub fn Questions.sort(
  self,
  paragraphs: [Paragraph],
  ignored: [Text],
  restarts: [Size] = [],
) -> Answers {
  var kept = List<Piece>(), strays = Set<Question>()
  for at, paragraph in paragraphs {
    if restarts.has(at) { kept.push(restart()) }
    pieces = @cut(Wording.of(paragraph))
    kept += pieces_to_keep(pieces, ignored.has(paragraph.text))
    strays.extend(@stray_labels(pieces))
  }

  Answers {
    paragraphs: answers_in(kept),
    warnings: strays.map(question => "Question {question} may start inside a paragraph"),
  }
}
