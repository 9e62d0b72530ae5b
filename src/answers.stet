// An answer is all the unquoted words that a response or a letter has under one question, or under
// none. Nobody can tell a copied "No." from an independent one, so short answers are set apart.
import ./blanks { blank, without_blanks }
import ./byline { Sender }
import ./prose { Paragraph, Question }
import ./response { Writing }
import ./votes { everyone_in, sender_count, with_repeats }

const min_long_words = 10

// Whether an answer of just this paragraph would be short.
pub fn is_short_alone(text: Str) -> Bool { without_blanks(text).size < min_long_words }

spec fn length_under(passage: [Paragraph], question: Int) -> Int {
  passage.sum(paragraph => if paragraph.question == question and not paragraph.is_quoted {
    paragraph.text.word_list().count(word => word != blank)
  } else {
    0
  })
}

pub spec fn is_short(passage: [Paragraph], question: Int) -> Bool {
  length_under(passage, question) < 10
}

// Returns the questions whose answers aren't short.
pub fn long_questions(passage: [Paragraph]) -> Set<Question> {
  claim every question: Question { result.has(question) == not is_short(passage, question) }

  var lengths = Map<Question, Int>()
  for at, paragraph in passage {
    invariant every question: Question {
      (lengths.get(question) else 0) == length_under(passage[..at], question)
    }

    if paragraph.is_quoted { continue }
    lengths.get_or_insert(paragraph.question, 0) += without_blanks(paragraph.text).size
  }

  lengths.retain((_, length) => length >= min_long_words)
  Set.of(lengths.keys())
}

// Returns the paragraphs of those answers, by question.
pub fn long_ones(passage: [Paragraph]) -> List<Paragraph> {
  claim every paragraph: Paragraph {
    result.has(paragraph)
      == (passage.has(paragraph)
        and not paragraph.is_quoted
        and not is_short(passage, paragraph.question))
  }

  claim every question: Question { is_short(result, question) == is_short(passage, question) }

  long = long_questions(passage)
  prose.by_question(
    passage.filter(paragraph => not paragraph.is_quoted and long.has(paragraph.question))
  )
}

pub fn are_all_long(letter: [Paragraph]) -> Bool {
  claim result == every paragraph in letter { not is_short(letter, paragraph.question) }

  long = long_questions(letter)
  letter.all(paragraph => long.has(paragraph.question))
}

// Returns a response's votes for the paragraphs under a question. A repeat is a vote of its own.
fn ballot(writing: Writing, question: Question) -> List<(Paragraph, Int)> {
  claim every vote in result { writing.paragraphs.has(vote.0) and not vote.0.is_quoted }

  with_repeats(
    writing.paragraphs.filter(
      paragraph => paragraph.question == question
        and not paragraph.is_quoted
        and paragraph.text != blank
    )
  )
}

// Whether the sender has the paragraph under its question, unquoted, in one of their responses.
pub spec fn put_there(sender: Sender, paragraph: Paragraph, writings: [Writing]) -> Bool {
  not paragraph.is_quoted and any writing in writings {
    writing.sender == sender and writing.paragraphs.has(paragraph)
  }
}

// Whether over half of the senders put it there.
pub spec fn is_agreed(paragraph: Paragraph, writings: [Writing]) -> Bool {
  opaque
  any agreeing: Set<Sender> {
    2 * agreeing.size > everyone_in(writings).size()
      and every sender in agreeing { put_there(sender, paragraph, writings) }
  }
}

// Returns the votes that over half of the senders cast, in any of their responses.
fn carried(writings: [Writing], question: Question) -> Set<(Paragraph, Int)> {
  claim every vote in result { is_agreed(vote.0, writings) }

  tally = votes.tally(writings, writing => ballot(writing, question))
  Set.of(tally.voters.filter_map((vote, senders) => if tally.is_majority(senders) {
    vote
  } else {
    none
  }))
}

// Returns the paragraphs that over half of the senders put under the question. Those who have the
// most of them set the order, and if they differ, it's the one that the most senders used.
fn agreed_answer(writings: [Writing], question: Question) -> List<Paragraph> {
  claim every paragraph in result { is_agreed(paragraph, writings) }

  agreed = carried(writings, question)
  versions = writings
    .group_by(writing => ballot(writing, question).filter(vote => agreed.has(vote)))
    .map((version, sent) => (-version.size, -sender_count(sent), version))

  ranked = versions.sorted()
  prove every version in ranked {
    every vote in version.2 { agreed.has(vote) }
  }

  in_order = ranked.flat_map(version => version.2)
  prove every vote in in_order { agreed.has(vote) }
  Set.of(in_order).keys().map(vote => vote.0)
}

// Returns the letter by question. Where its answer is short or missing, it has what over half of
// its senders put there. Takes the responses in its campaign.
pub fn completed(letter: [Paragraph], writings: [Writing]) -> List<Paragraph> {
  claim every paragraph in result {
    is_agreed(paragraph, writings)
      or (letter.has(paragraph) and not is_short(result, paragraph.question))
  }

  claim result.sorted((a, b) => a.question < b.question)

  kept = long_ones(letter)
  answered = Set.of(writings.flat_map(writing => writing.paragraphs.map(sent => sent.question)))
  open =
    answered.keys().filter(question => not kept.any(paragraph => paragraph.question == question))
  voted = open.flat_map(question => agreed_answer(writings, question))
  prove every paragraph in voted { is_agreed(paragraph, writings) }
  prose.by_question(kept + voted)
}

pub proof fn agreement_ignores_order(paragraph: Paragraph, first: [Writing], second: [Writing]) {
  require is_permutation(first, second)
  claim if is_agreed(paragraph, first) { is_agreed(paragraph, second) }

  prove everyone_in(first) == everyone_in(second)
}
