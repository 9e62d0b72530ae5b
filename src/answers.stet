// An answer is all the unquoted words that a response or a letter has under one question, or under
// none. Nobody can tell a copied "No." from an independent one, so short answers are set apart.
import ./letter { blank, majority, with_repeats }
import ./prose { Paragraph, Question }
import ./response { Sender, Writing }

const min_long_words = 10

fn word_count(text: Str) -> Int { text.words().filter(word => word != blank).size }

// Whether an answer of just this paragraph would be short.
pub fn is_short_alone(text: Str) -> Bool { word_count(text) < min_long_words }

// Returns the questions whose answers aren't short.
pub fn long_questions(passage: [Paragraph]) -> Set<Question> {
  var lengths = Map<Question, Int>()
  for paragraph in passage {
    if paragraph.is_quoted { continue }
    lengths.get_or_insert(paragraph.question, 0) += word_count(paragraph.text)
  }

  lengths.retain((_, length) => length >= min_long_words)
  Set.of(lengths.keys())
}

// Returns the paragraphs of those answers, by question.
pub fn long_ones(passage: [Paragraph]) -> List<Paragraph> {
  long = long_questions(passage)
  prose.by_question(
    passage.filter(paragraph => not paragraph.is_quoted and long.has(paragraph.question))
  )
}

pub fn are_all_long(letter: [Paragraph]) -> Bool {
  long = long_questions(letter)
  letter.all(paragraph => long.has(paragraph.question))
}

// Returns a response's votes for the paragraphs under a question. A repeat is a vote of its own.
fn ballot(writing: Writing, question: Question) -> List<(Paragraph, Int)> {
  with_repeats(
    writing.paragraphs.filter(
      paragraph => paragraph.question == question
        and not paragraph.is_quoted
        and paragraph.text != blank
    )
  )
}

// Returns the votes that over half of the senders cast, in any of their responses.
fn carried(writings: [Writing], question: Question) -> Set<(Paragraph, Int)> {
  votes = writings
    .group_by(writing => writing.sender)
    .map((_, sent) => sent.flat_map(writing => ballot(writing, question)))
  majority(votes.map(list => list[..]))
}

// Returns the paragraphs that over half of the senders put under the question. Those who have the
// most of them set the order, and if they differ, it's the one that the most senders used.
fn agreed_answer(writings: [Writing], question: Question) -> List<Paragraph> {
  agreed = carried(writings, question)
  versions = writings
    .group_by(writing => ballot(writing, question).filter(vote => agreed.has(vote)))
    .map((version, sent) => (-version.size, -senders_of(sent).size, version))
  Set.of(versions.sorted().flat_map(version => version.2)).map(vote => vote.0)
}

fn senders_of(writings: [Writing]) -> Set<Sender> {
  Set.of(writings.map(writing => writing.sender))
}

// Returns the letter by question. Where its answer is short or missing, it has what over half of
// its senders put there. Takes the responses in its campaign.
pub fn completed(letter: [Paragraph], writings: [Writing]) -> List<Paragraph> {
  kept = long_ones(letter)
  answered = Set.of(writings.flat_map(writing => writing.paragraphs.map(sent => sent.question)))
  open =
    answered.keys().filter(question => not kept.any(paragraph => paragraph.question == question))
  prose.by_question(kept + open.flat_map(question => agreed_answer(writings, question)))
}
