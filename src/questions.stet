// Finds the consultation's own questions, and their labels, in what people wrote.
import ./prose { Paragraph, Question, no_question }

// The ways to start a question: its wording, a label such as "Q2.", or a bare number such as "2.".
type Form = wording | label | number

data Heading { question: Question, words: List<Text>, form: Form }

pub type Questions {
  pub readonly wordings: List<Text>,   // question 1 is first
  headings: Map<Text, List<Heading>>,  // by their first word without its marks, longest first
}
  claim every _, group in @headings {
    every heading in group { is_heading(heading.words, heading.question, @wordings) }
  }

spec fn is_label(words: [[u8]], number: [u8]) -> Bool {
  words == ["Q" + number + "."]
    or words == ["Q" + number + ":"]
    or words == ["Q" + number + ")"]
    or words == ["Question", number + "."]
    or words == ["Question", number + ":"]
    or words == ["Question", number + ")"]
    or words == [number + "."]
    or words == [number + ")"]
}

// Whether the words are those of a question in the file, or of one of its labels.
spec fn is_heading(words: [[u8]], question: Int, wordings: [Text]) -> Bool {
  wordings.get(question - 1) is some(wording)
    and (words == wording.word_list() or is_label(words, signed_decimal(question)))
}

pub type Problem = no_question | repeats(later: Question, earlier: Question)

fn unmarked(word: Str) -> Str { word[word.bytes.skip(0, ">")..] }

fn is_only_marks(word: Str) -> Bool { word.bytes.all(byte => byte == '>') }

fn headings_for(question: Question, wording: Str) -> List<Heading> {
  claim every heading in result {
    heading.question == question
      and (heading.words == wording.word_list()
        or is_label(heading.words, signed_decimal(question)))
  }

  var headings: List<Heading> = [
    Heading { question, words: wording.words().map(word => copy word), form: :wording },
  ]
  for ending in [".", ":", ")"] {
    headings.push(Heading { question, words: ["Q{question}{ending}"], form: :label })
    headings.push(Heading { question, words: ["Question", "{question}{ending}"], form: :label })
  }

  for ending in [".", ")"] {
    headings.push(Heading { question, words: ["{question}{ending}"], form: :number })
  }

  headings
}

// For a run without --questions. Nothing is ever found, so all words are under no question.
pub fn Questions.empty() -> Questions { Questions { wordings: [], headings: Map() } }

// Each paragraph of the text is a question.
pub fn Questions.parse(text: Str) -> Questions {
  claim if succeeds {
    result.wordings == prose.paragraphs(text.trim_prefix("\u{feff}"))
  }

  wordings = prose.paragraphs(text.trim_prefix("\u{feff}"))
  if wordings.is_empty() { fail Problem.no_question }

  var headings = List<Heading>()
  for at, wording in wordings {
    invariant every heading in headings { is_heading(heading.words, heading.question, wordings) }

    if wordings[..at].find(wording) is some(earlier) { fail Problem.repeats(at + 1, earlier + 1) }
    headings += headings_for(at + 1, wording)
  }

  headings.sort_by(heading => (-heading.words.join(" ").size, heading.form != :wording))
  Questions { wordings, headings: headings.group_by(heading => copy unmarked(heading.words[0])) }
}

// A paragraph or a piece of one, split into words. If it's quoted, its lines' marks may be among
// them, or stuck to them.
data SplitText { words: List<Str>, is_quoted: Bool }

fn SplitText.of(paragraph: Paragraph) -> SplitText {
  claim result.words == paragraph.text.word_list() and result.is_quoted == paragraph.is_quoted

  SplitText { words: paragraph.text.words().list(), is_quoted: paragraph.is_quoted }
}

fn SplitText.is_mark(self, at: Size) -> Bool {
  claim if result {
    @is_quoted and at < @words.size and without_marks(@words[at]).is_empty()
  }

  @is_quoted and at < @words.size and is_only_marks(@words[at])
}

fn SplitText.skip_marks(self, start: Size) -> Size {
  var at = start
  while @is_mark(at) { at += 1 }
  at
}

fn SplitText.has_at(self, at: Size, wanted: Str) -> Bool {
  claim if result {
    at < @words.size
      and if @is_quoted {
        without_marks(@words[at]) == without_marks(wanted)
      } else {
        @words[at] == wanted
      }
  }

  word = @words.get(at) else return false
  if not @is_quoted { return word == wanted }
  word.strip_suffix(wanted) is some(marks) and is_only_marks(marks)
}

spec fn without_marks(word: [u8]) -> List<List<u8>> {
  rest = word.filter(byte => byte != '>')
  if rest.is_empty() { [] } else { [rest] }
}

// Whether they're the same words, apart from any ">" if they're quoted.
spec fn reads_as(written: [[u8]], wanted: [[u8]], is_quoted: Bool) -> Bool {
  if not is_quoted { return written == wanted }
  written.flat_map(word => without_marks(word)) == wanted.flat_map(word => without_marks(word))
}

// Returns where the heading ends, if it's here word for word.
fn SplitText.end_of(self, heading: Heading, start: Size) -> Size? {
  proved require start <= @words.size
  claim if result is some(end) {
    start <= end <= @words.size and reads_as(@words[start..end], heading.words, @is_quoted)
  }

  var at = start
  for wanted in heading.words {
    while not @has_at(at, wanted) {
      if not @is_mark(at) { return none }
      at += 1
    }

    at += 1
  }

  at
}

// Whether the words are just the question or one of its labels.
spec fn spells_heading(written: [[u8]], is_quoted: Bool, question: Int, wordings: [Text]) -> Bool {
  opaque
  any heading: Heading {
    is_heading(heading.words, question, wordings) and reads_as(written, heading.words, is_quoted)
  }
}

// A heading that a paragraph has, up to the word at `end`.
data Match { question: Question, form: Form, end: Size }

// Returns the headings that start at this word, longest first.
fn Questions.matches(self, split: SplitText, start: Size) -> List<Match> {
  claim every found in result {
    start <= found.end <= split.words.size
      and spells_heading(split.words[start..found.end], split.is_quoted, found.question, @wordings)
  }

  word = split.words.get(start) else return []
  candidates = @headings.get(unmarked(word)) else return []
  candidates.filter_map(heading => {
    end = try split.end_of(heading, start)
    Match { question: heading.question, form: heading.form, end }
  })
}

fn Questions.is_before_own_question(self, split: SplitText, label: Match) -> Bool {
  next = @matches(split, split.skip_marks(label.end))
  next.first_where(other => other.form == :wording)?.question == label.question
}

// People number their own points too, so a bare number needs more to show that it's ours.
fn Questions.is_in_place(self, split: SplitText, found: Match, starts_paragraph: Bool) -> Bool {
  match found.form {
    :wording => true
    :label => starts_paragraph or @is_before_own_question(split, found)
    :number => starts_paragraph and @is_before_own_question(split, found)
  }
}

// Some of a paragraph's words. They're a question or a label if they start one, or else the
// sender's.
data Piece { split: SplitText, starts: Question? = none }

fn SplitText.piece(self, start: Size, end: Size, starts: Question? = none) -> Piece {
  Piece { split: SplitText { words: @words[start..end], is_quoted: @is_quoted }, starts }
}

spec fn is_piece_of(piece: Piece, split: SplitText, wordings: [Text]) -> Bool {
  piece.split.is_quoted == split.is_quoted
    and if piece.starts is some(question) {
      spells_heading(piece.split.words, split.is_quoted, question, wordings)
    }
}

fn Questions.pieces_of(self, split: SplitText) -> List<Piece> {
  // Every word is in one piece, in order, and only a question or its label starts that question.
  claim result.flat_map(piece => piece.split.words) == split.words
  claim every piece in result { is_piece_of(piece, split, @wordings) }

  first = split.skip_marks(0)
  var pieces = List<Piece>(), done: Size = 0
  for at in 0..split.words.size {
    invariant done <= split.words.size
      and pieces.flat_map(piece => piece.split.words) == split.words[..done]

    if at < done { continue }
    matches = @matches(split, at)
    found = matches.first_where(found => @is_in_place(split, found, at == first)) else continue
    if done < at { pieces.push(split.piece(done, at)) }
    pieces.push(split.piece(at, found.end, found.question))
    done = found.end
  }

  if done < split.words.size { pieces.push(split.piece(done, split.words.size)) }
  pieces
}

fn Piece.is_only_marks(self) -> Bool {
  @starts is none and @split.is_quoted and @split.words.all(word => is_only_marks(word))
}

fn pieces_to_keep(pieces: [Piece]) -> List<Piece> {
  claim result == pieces.filter(
    piece => piece.starts is not none
      or not (pieces.size > 1 and piece.split.is_quoted and every word in piece.split.words {
        every byte in word.bytes { byte == '>' }
      })
  )

  pieces.filter(piece => pieces.size == 1 or not piece.is_only_marks())
}

// Whether the paragraph has just these words, but for a ">" that keeps it quoted.
spec fn has_words(paragraph: Paragraph, words: [[u8]], is_quoted: Bool) -> Bool {
  spec text = words.join(" ")
  paragraph.is_quoted == is_quoted
    and (paragraph.text == text or (is_quoted and paragraph.text == "> " + text))
}

fn SplitText.under(self, question: Question) -> Paragraph {
  claim has_words(result, @words, @is_quoted) and result.question == question

  text = @words.join(" ")
  lacks_mark = @is_quoted and not prose.is_quoted(text)
  Paragraph { text: if lacks_mark { "> " + text } else { text }, is_quoted: @is_quoted, question }
}

spec fn last_started(pieces: [Piece]) -> Int {
  last = pieces.last() else return no_question
  if last.starts is some(question) { question } else { last_started(pieces[..pieces.size - 1]) }
}

// Returns each piece of the sender's, with the last question that was started before it.
spec fn own_pieces(pieces: [Piece]) -> List<(SplitText, Int)> {
  last = pieces.last() else return []
  before = pieces[..pieces.size - 1]
  own_pieces(before) + if last.starts is none { [(last.split, last_started(before))] } else { [] }
}

spec fn are_answers_in(answers: [Paragraph], pieces: [Piece]) -> Bool {
  own = own_pieces(pieces)
  answers.size == own.size and every at, answer in answers {
    has_words(answer, own[at].0.words, own[at].0.is_quoted) and answer.question == own[at].1
  }
}

fn answers_in(pieces: [Piece]) -> List<Paragraph> {
  claim are_answers_in(result, pieces)

  var answers = List<Paragraph>(), question: Question = no_question
  for at, piece in pieces {
    invariant question == last_started(pieces[..at]) and are_answers_in(answers, pieces[..at])

    match piece.starts {
      some(next) => question = next
      none => answers.push(piece.split.under(question))
    }
  }

  answers
}

// Returns the question of each label that was left in the sender's wording, but for bare numbers.
fn Questions.stray_labels(self, pieces: [Piece]) -> List<Question> {
  var strays = List<Question>()
  for piece in pieces {
    if piece.starts is not none { continue }
    for at in 0..piece.split.words.size {
      for found in @matches(piece.split, at) {
        if found.form == :label { strays.push(found.question) }
      }
    }
  }

  strays
}

// A paragraph, cut at its questions and labels.
pub data Cut {
  whole: Paragraph,
  opening: Paragraph?,            // the sender's words before the first of them, if there are any
  answers: List<Paragraph> = [],  // their words after it, each under its question
  last_question: Question? = none,
  stray_labels: List<Question> = [],
}

// Whether the cut has each of the sender's pieces once, in order, and nothing else.
spec fn is_made_of(cut: Cut, pieces: [Piece]) -> Bool {
  first = pieces.find_where(piece => piece.starts is not none) else pieces.size
  (match cut.opening {
    some(opening) => first > 0
      and opening.question == no_question
      and has_words(
        opening,
        pieces[..first].flat_map(piece => piece.split.words),
        cut.whole.is_quoted,
      )
    none => first == 0
  })
    and are_answers_in(cut.answers, pieces[first..])
    and cut.last_question == pieces.last_where(piece => piece.starts is not none)?.starts
}

fn Cut.of(take whole: Paragraph, pieces: [Piece]) -> Cut {
  claim result.whole == old whole and is_made_of(result, pieces)

  first = pieces.find_where(piece => piece.starts is not none) else pieces.size
  opening = SplitText {
    words: pieces[..first].flat_map(piece => piece.split.words),
    is_quoted: whole.is_quoted,
  }

  Cut {
    opening: if first == 0 { none } else { opening.under(no_question) },
    answers: answers_in(pieces[first..]),
    last_question: pieces.last_where(piece => piece.starts is not none)?.starts,
    whole,
  }
}

fn Questions.cut(self, take whole: Paragraph) -> Cut {
  spec given = old whole
  claim result.whole == given
  claim if @wordings.is_empty() {
    result == Cut { whole: given, opening: given }
  } else {
    is_made_of(result, pieces_to_keep(@pieces_of(SplitText.of(given))))
  }

  // There's nothing to find, so this saves splitting it into words.
  if @wordings.is_empty() { return Cut { opening: whole, whole } }

  pieces = @pieces_of(SplitText.of(whole))
  Cut { ..Cut.of(whole, pieces_to_keep(pieces)), stray_labels: @stray_labels(pieces) }
}

pub fn Questions.cut_each(self, take paragraphs: List<Paragraph>) -> List<Cut> {
  claim result.size == (old paragraphs).size and every at, paragraph in old paragraphs {
    result[at] == @cut(paragraph) and result[at].whole == paragraph
  }

  var cuts = List<Cut>()
  cuts.reserve_exact(paragraphs.size)
  for paragraph in take paragraphs { cuts.push(@cut(paragraph)) }
  cuts
}
