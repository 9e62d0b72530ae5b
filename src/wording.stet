// Tells the analyst what each sender did to the letter. alignment.stet works that out, and this
// turns it into findings, one question at a time.
import ./alignment { Alignment, Passage, has_same_words, is_copy, is_drawn_from, is_reflowed }
import ./blanks { blank, words_without_blanks }
import ./changes
import ./prose { Paragraph, Question, no_question, texts_under, words }
import ./response { Response }

pub type Kind = added | edited | omitted | rearranged | unchanged | empty | signed | warning

// One thing to tell the analyst about a response. Only an `edited` or `rearranged` one has
// `changes`.
pub data Finding {
  kind: Kind,
  paragraphs: List<Text> = [],
  changes: Text = "",
  question: Question = no_question,
}

// Whether the text shows every word that the sender added to the original, or took out.
spec fn describes(text: [u8], original: [Text], written: [Text]) -> Bool {
  changes.shows_changes(
    text,
    original.flat_map(source => source.word_list()).filter(word => word != blank),
    written.flat_map(paragraph => paragraph.word_list()),
  )
}

fn changes_between(original: [Text], written: [Text]) -> Text {
  claim describes(result, original, written)

  changes.describe(words_without_blanks(original), words(written))
}

fn finding_for(take passage: Passage, question: Question) -> Finding {
  spec given = old passage
  claim result.paragraphs == given.written and result.question == question
  claim result.kind == if given.original.is_empty() { :added } else { :edited }
  claim if result.kind == :edited { describes(result.changes, given.original, given.written) }

  if passage.original.is_empty() {
    return Finding { kind: :added, paragraphs: take passage.written, question }
  }

  marked = changes_between(passage.original, passage.written)
  Finding { kind: :edited, paragraphs: take passage.written, changes: marked, question }
}

spec fn names_omission(found: [Finding], at: Int, question: Question) -> Bool {
  found.any(
    finding => finding.kind == :omitted
      and finding.question == question
      and finding.paragraphs is [text]
      and text == "paragraph " + signed_decimal(at + 1)
  )
}

// Takes the whole letter, since its paragraphs are numbered through all its questions.
fn omissions(omitted: [Text], letter: [Paragraph], question: Question) -> List<Finding> {
  claim every finding in result { finding.kind == :omitted and finding.question == question }
  claim every at, source in letter {
    if source.question == question and omitted.has(source.text) {
      names_omission(result, at, question)
    }
  }

  claim result.is_empty()
    == every source in texts_under(letter, question) { not omitted.has(source) }

  var found = List<Finding>()
  for at, source in letter {
    if source.question != question or not omitted.has(source.text) { continue }
    found.push(Finding { kind: :omitted, paragraphs: ["paragraph {at + 1}"], question })
  }

  found
}

// Whether the findings give the whole paragraph as the sender's own, under this question.
pub spec fn credits(found: [Finding], paragraph: Text, question: Question) -> Bool {
  found.any(
    finding => finding.kind is :added | :edited
      and finding.question == question
      and finding.paragraphs.has(paragraph)
  )
}

// Whether the findings show all that the passage changed, if it did more than move the breaks.
spec fn shows(found: [Finding], passage: Passage, question: Question) -> Bool {
  is_copy(passage.written, passage.original)
    or found.any(
      finding => finding.kind == :edited
        and finding.question == question
        and finding.paragraphs == passage.written
        and describes(finding.changes, passage.original, passage.written)
    )
}

// Whether the letter has the paragraph under the same question, apart from where paragraphs break.
pub spec fn is_copied(paragraph: Paragraph, sent: [Paragraph], letter: [Paragraph]) -> Bool {
  original = texts_under(letter, paragraph.question)
  original.has(paragraph.text)
    or is_reflowed(paragraph.text, texts_under(sent, paragraph.question), original)
}

// Whether what the finding says is so of the paragraphs under its question.
spec fn is_true_of(finding: Finding, sent: [Paragraph], letter: [Paragraph]) -> Bool {
  written = texts_under(sent, finding.question)
  original = texts_under(letter, finding.question)

  // No change is reported if they wrote just the letter's words.
  (if finding.kind is :added | :edited | :omitted | :rearranged { not is_copy(written, original) })
    // It only credits the sender with what they put there, and never with a paragraph of the
    // letter's.
    and (if finding.kind is :added | :edited {
      every text in finding.paragraphs { written.has(text) and not original.has(text) }
    })
    // The text format gives just an edit's changes, so they mustn't leave one out.
    and (if finding.kind == :edited {
      any sources: List<Text> {
        sources.all(source => original.has(source))
          and describes(finding.changes, sources, finding.paragraphs)
      }
    })
    // A rearrangement shows every difference under its question.
    and if finding.kind == :rearranged { describes(finding.changes, original, written) }
}

// Whether the sender has the letter's paragraph under its question, or the findings say what became
// of it.
spec fn accounts_for(found: [Finding], at: Int, sent: [Paragraph], letter: [Paragraph]) -> Bool {
  source = letter.get(at) else return false
  written = texts_under(sent, source.question)
  written.has(source.text) or names_omission(found, at, source.question) or any passage: Passage {
    passage.original.has(source.text)
      and is_drawn_from(passage, written, texts_under(letter, source.question))
      and shows(found, passage, source.question)
  }
}

// Returns how what was sent differs from the letter under one question.
fn differences(sent: [Paragraph], letter: [Paragraph], question: Question) -> List<Finding> {
  claim every finding in result {
    finding.question == question
      and finding.kind is :added | :edited | :omitted | :rearranged
      and is_true_of(finding, sent, letter)
  }

  claim every paragraph in sent {
    if paragraph.question == question {
      credits(result, paragraph.text, question) or is_copied(paragraph, sent, letter)
    }
  }

  claim every at, source in letter {
    if source.question == question { accounts_for(result, at, sent, letter) }
  }

  claim if result.is_empty() {
    has_same_words(texts_under(sent, question), texts_under(letter, question))
  }

  written = texts_under(sent, question)
  original = texts_under(letter, question)
  Alignment { changed, omitted, is_rearranged } = Alignment.of(written, original)
  prove if changed.is_empty() and omitted.is_empty() and not is_rearranged {
    has_same_words(written, original)
  }

  spec passages = changed
  var found = List<Finding>()
  for at, passage in take changed {
    invariant found.size == at

    found.push(finding_for(passage, question))
  }

  prove every passage in passages {
    passage.original.is_empty() or shows(found, passage, question)
  }

  found += omissions(omitted, letter, question)
  prove if omitted.first() is some(source) { original.has(source) and not found.is_empty() }
  if is_rearranged {
    found.push(Finding { kind: :rearranged, changes: changes_between(original, written), question })
  }

  found
}

fn questions_in(sent: [Paragraph], letter: [Paragraph]) -> List<Question> {
  claim every paragraph in sent { result.has(paragraph.question) }
  claim every paragraph in letter { result.has(paragraph.question) }

  var questions = Set.of(sent.map(paragraph => paragraph.question))
  questions.extend(letter.map(paragraph => paragraph.question))
  questions.keys().sorted()
}

fn all_differences(sent: [Paragraph], letter: [Paragraph]) -> List<Finding> {
  claim every finding in result {
    finding.kind != :unchanged and is_true_of(finding, sent, letter)
  }

  claim every paragraph in sent {
    credits(result, paragraph.text, paragraph.question) or is_copied(paragraph, sent, letter)
  }

  claim every at in 0..letter.size { accounts_for(result, at, sent, letter) }
  claim if result.is_empty() {
    every question: Question {
      has_same_words(texts_under(sent, question), texts_under(letter, question))
    }
  }

  questions = questions_in(sent, letter)
  var found = List<Finding>()
  for done, question in questions {
    invariant every paragraph in sent {
      if questions[..done].has(paragraph.question) {
        credits(found, paragraph.text, paragraph.question) or is_copied(paragraph, sent, letter)
      }
    }

    invariant every at, source in letter {
      if questions[..done].has(source.question) { accounts_for(found, at, sent, letter) }
    }

    invariant if found.is_empty() {
      every other in questions[..done] {
        has_same_words(texts_under(sent, other), texts_under(letter, other))
      }
    }

    found += differences(sent, letter, question)
  }

  prove every question: Question {
    questions.has(question)
      or (texts_under(sent, question).is_empty() and texts_under(letter, question).is_empty())
  }

  found
}

// Returns how the response differs from the letter, one question at a time. The letter is empty for
// an individual response.
pub fn findings(response: Response, letter: [Paragraph]) -> List<Finding> {
  spec sent = response.paragraphs

  // Every paragraph is reported whole under its question, unless it's word for word the letter's.
  claim every paragraph in sent {
    credits(result, paragraph.text, paragraph.question) or is_copied(paragraph, sent, letter)
  }

  claim every finding in result { is_true_of(finding, sent, letter) }

  // Leaving out a part of the letter is a change too.
  claim every at in 0..letter.size { accounts_for(result, at, sent, letter) }

  // Nobody is said to have sent the letter unless they wrote just its words under each question, in
  // its order.
  claim if result.any(finding => finding.kind == :unchanged) {
    every question: Question {
      has_same_words(texts_under(sent, question), texts_under(letter, question))
    }
  }

  // Everyone who did is, wherever they put its breaks.
  spec is_faithful = every question: Question {
    is_copy(texts_under(sent, question), texts_under(letter, question))
  }

  claim if is_faithful and not letter.is_empty() {
    result.any(finding => finding.kind == :unchanged)
  }

  // The sign-off is given whole, under no question.
  claim response.sign_off.is_empty()
    or result.any(
      finding => finding.kind == :signed
        and finding.paragraphs == [response.sign_off.join(" ")]
        and finding.question == no_question
    )

  // Each warning is passed on.
  claim every text in response.warnings {
    result.any(finding => finding.kind == :warning and finding.paragraphs == [text])
  }

  claim not result.is_empty()

  var found = all_differences(response.paragraphs, letter)
  if found.is_empty() {
    found.push(Finding { kind: if letter.is_empty() { :empty } else { :unchanged } })
  }

  if not response.sign_off.is_empty() {
    found.push(Finding { kind: :signed, paragraphs: [response.sign_off.join(" ")] })
  }

  found + response.warnings.map(text => Finding { kind: :warning, paragraphs: [text] })
}
