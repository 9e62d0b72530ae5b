// Pulls a sender's own wording out of their response. A guess may decide how a paragraph is
// labeled, but only an exact match with the letter can leave it out.
import ./blanks { blank, without_blanks, words_without_blanks }
import ./breaks { Link }
import ./changes
import ./prose { Paragraph, Question, no_question, texts_under, words }
import ./response { Response }

pub type Kind = added | edited | omitted | rearranged | unchanged | empty | signed | warning

// One thing to tell the analyst about a response. Only an `edited` or `rearranged` one has
// `changes`.
pub data Finding {
  kind: Kind,
  paragraphs: List<Text> = [],
  changes: Text = "",
  question: Question = no_question,
}

// Paragraphs that the letter doesn't have, and those of the letter that they seem to rework.
data Passage {
  written: List<Text>,
  original: List<Text>,
  places: List<Size> = [],  // where the written ones are in the response
}

spec fn holds(passages: [Passage], paragraph: Text) -> Bool {
  passages.any(passage => passage.written.has(paragraph))
}

spec fn reworks(passages: [Passage], source: Text) -> Bool {
  passages.any(passage => passage.original.has(source))
}

spec fn is_drawn_from(passage: Passage, paragraphs: [Text], letter: [Text]) -> Bool {
  passage.written.all(text => paragraphs.has(text))
    and passage.original.all(text => letter.has(text))
}

// Whether they're word for word the original, wherever their breaks are. Its blanks may be left
// empty.
spec fn is_copy(written: [Text], original: [Text]) -> Bool {
  ours = written.flat_map(paragraph => paragraph.word_list())
  theirs = original.flat_map(source => source.word_list())
  ours == theirs or ours == theirs.filter(word => word != blank)
}

// Whether they have the same words in the same order, where a blank isn't a word.
spec fn has_same_words(written: [Text], original: [Text]) -> Bool {
  written.flat_map(paragraph => paragraph.word_list()).filter(word => word != blank)
    == original.flat_map(source => source.word_list()).filter(word => word != blank)
}

// Whether a paragraph, together with others of the sender's, is word for word some whole paragraphs
// of the letter. That's so if the sender only moved the breaks.
pub spec fn is_reflowed(paragraph: Text, paragraphs: [Text], letter: [Text]) -> Bool {
  any passage: Passage {
    passage.written.has(paragraph)
      and is_drawn_from(passage, paragraphs, letter)
      and is_copy(passage.written, passage.original)
  }
}

// Whether the sender did more than move paragraph breaks, or leave blanks empty.
fn Passage.is_change(self) -> Bool {
  claim result == not is_copy(@written, @original)

  written = words(@written)
  written != words_without_blanks(@original) and written != words(@original)
}

// Returns the sender's own paragraphs, if the others have just the letter's words, in order.
fn additions(paragraphs: [Text], letter: [Text]) -> List<Text>? {
  claim (result is some([])) == is_copy(paragraphs, letter)
  claim if result is some(own) {
    (every text in own { paragraphs.has(text) and not letter.has(text) }) and any copied: Passage {
      copied.original == letter
        and is_copy(copied.written, letter)
        and is_drawn_from(copied, paragraphs, letter)
        and every text in paragraphs { own.has(text) or copied.written.has(text) }
    }
  }

  if not Passage { written: paragraphs, original: letter }.is_change() { return [] }

  // A template's own "___" may have been left as it was.
  places = try (breaks.places_of_copy(words_without_blanks(letter), paragraphs, letter)
    else breaks.places_of_copy(words(letter), paragraphs, letter))
  var copied = Passage { written: [], original: letter }, own = List<Text>()
  for at, paragraph in paragraphs {
    invariant if own.is_empty() { copied.written == paragraphs[..at] }
    invariant every text in own + copied.written { paragraphs.has(text) }
    invariant every text in paragraphs[..at] { own.has(text) or copied.written.has(text) }

    if places.has(at) { copied.written.push(paragraph) } else { own.push(paragraph) }
  }

  if copied.is_change() or own.any(text => letter.has(text)) { none } else { own }
}

fn Passage.of(link: Link, paragraphs: [Text], letter: [Text]) -> Passage {
  claim is_drawn_from(result, paragraphs, letter)
  claim result.written.size == link.places.size
    and every at, place in link.places { paragraphs.get(place) == result.written[at] }

  Passage {
    written: link.places.map(at => paragraphs[at]),
    original: link.sources.map(at => letter[at]),
    places: link.places,
  }
}

// A paragraph of the letter may have been split, so those that rework the same one go together.
fn add_paragraph(edit links: List<Link>, place: Size, sources: [Size]) {
  claim every other: Size {
    links.any(link => link.places.has(other))
      == ((old links).any(link => link.places.has(other)) or other == place)
  }

  if links.find_where(link => sources.any(source => link.sources.has(source))) is some(at) {
    links[at].places.push(place)
    links[at].sources += sources.filter(source => not links[at].sources.has(source))
  } else {
    links.push(Link { places: [place], sources })
  }
}

// Returns the reflow that the paragraph at this place goes with, if any. That's the one that it's
// in, or else one beside it that has a paragraph that it's like. A piece may be too short, or
// changed too much, to have been lined up with the rest.
fn reflow_for(place: Size, alike: [Size], reflows: [Link]) -> read Link? {
  reflows.first_where(link => link.places.has(place)) else reflows.first_where(
    link => link.is_beside(place) and alike.any(at => link.sources.has(at))
  )
}

// Returns the positions of the letter's paragraphs that the one at this place seems to rework.
// They're those of its reflow, and the missing ones that it's like and that no reflow has.
fn sources_of(
  place: Size,
  paragraph: Text,
  letter: [Text],
  missing: [Size],
  reflows: [Link],
) -> List<Size> {
  written = paragraph.words().list()
  alike = missing.filter(at => changes.resembles(without_blanks(letter[at]), written))

  // A piece of a reflow may be short, and so like many paragraphs. It has to hold one whole.
  is_piece = reflows.any(link => link.places.has(place))
  loose = alike
    .filter(at => not reflows.any(link => link.sources.has(at)))
    .filter(at => not is_piece or paragraph.contains(letter[at]))
  ((reflow_for(place, alike, reflows)?.sources else []) + loose).sorted()
}

fn own_passages(paragraphs: [Text], letter: [Text]) -> List<Passage> {
  claim every text in paragraphs { letter.has(text) or holds(result, text) }
  claim every passage in result {
    is_drawn_from(passage, paragraphs, letter)
      and (is_copy(passage.written, passage.original)
        or every text in passage.written { not letter.has(text) })
  }

  reflows = breaks.reflows(paragraphs, letter)
  copies = reflows.filter(link => not Passage.of(link, paragraphs, letter).is_change())
  missing = List
    .filled_by(letter.size, at => Size(at))
    .filter(at => not paragraphs.has(letter[at]) and not copies.any(link => link.sources.has(at)))
  var links = List<Link>()
  for at, paragraph in paragraphs {
    invariant every done in 0..at {
      letter.has(paragraphs[done])
        or copies.any(link => link.places.has(done))
        or links.any(link => link.places.has(done))
    }

    invariant every other: Size {
      if links.any(link => link.places.has(other)) {
        other < at and not letter.has(paragraphs[other])
      }
    }

    if letter.has(paragraph) or copies.any(link => link.places.has(at)) { continue }
    add_paragraph(edit links, at, sources_of(at, paragraph, letter, missing, reflows))
  }

  (copies + links).map(link => Passage.of(link, paragraphs, letter))
}

// Whether the text shows every word that the sender added to the original, or took out.
spec fn describes(text: [u8], original: [Text], written: [Text]) -> Bool {
  changes.shows_changes(
    text,
    original.flat_map(source => source.word_list()).filter(word => word != blank),
    written.flat_map(paragraph => paragraph.word_list()),
  )
}

fn changes_between(original: [Text], written: [Text]) -> Text {
  claim describes(result, original, written)

  changes.describe(words_without_blanks(original), words(written))
}

// Returns none if it isn't a change.
fn Passage.finding(self, question: Question) -> Finding? {
  claim match result {
    some(finding) => finding.paragraphs == @written
      and finding.kind is :added | :edited
      and finding.question == question
    none => is_copy(@written, @original)
  }

  claim if result is some(finding) and finding.kind == :edited {
    describes(finding.changes, @original, @written)
  }

  if not @is_change() { return none }
  if @original.is_empty() {
    return Finding { kind: :added, paragraphs: @written, question }
  }

  Finding {
    kind: :edited,
    paragraphs: @written,
    changes: changes_between(@original, @written),
    question,
  }
}

spec fn names_omission(found: [Finding], at: Int, question: Question) -> Bool {
  found.any(
    finding => finding.kind == :omitted
      and finding.question == question
      and finding.paragraphs is [text]
      and text == "paragraph " + signed_decimal(at + 1)
  )
}

fn is_omitted(source: Text, paragraphs: [Text], passages: [Passage]) -> Bool {
  not paragraphs.has(source) and not passages.any(passage => passage.original.has(source))
}

// Takes the whole letter, since its paragraphs are numbered through all its questions.
fn omissions(
  paragraphs: [Text],
  letter: [Paragraph],
  passages: [Passage],
  question: Question,
) -> List<Finding> {
  claim every finding in result { finding.kind == :omitted and finding.question == question }
  claim every at, source in letter {
    if source.question == question {
      paragraphs.has(source.text)
        or reworks(passages, source.text)
        or names_omission(result, at, question)
    }
  }

  claim if result.is_empty() {
    every source in texts_under(letter, question) { not is_omitted(source, paragraphs, passages) }
  }

  var omitted = List<Finding>()
  for at, source in letter {
    if source.question != question or not is_omitted(source.text, paragraphs, passages) { continue }
    omitted.push(Finding { kind: :omitted, paragraphs: ["paragraph {at + 1}"], question })
  }

  omitted
}

// Returns the paragraphs with each of these passages put back as the letter has it.
fn undone(paragraphs: [Text], passages: [Passage]) -> List<Text> {
  claim if passages.is_empty() { result == paragraphs }

  var passage_of = Map<Size, Size>()
  for at, passage in passages {
    for place in passage.places { passage_of[place] = at }
  }

  var restored = List<Text>(), previous: Size? = none
  for place, paragraph in paragraphs {
    number = passage_of.get(place)
    if number is some(at) {
      if passages[at].original.is_empty() { continue }
      if number != previous { restored += passages[at].original }
    } else {
      restored.push(paragraph)
    }

    previous = number
  }

  restored
}

// Passages take no account of order, but the letter's paragraphs can say something else in another,
// as when "Yes" and "No" change places. So if undoing the changes doesn't give back the letter, the
// two are compared as a whole, under this question.
fn rearrangement(
  paragraphs: [Text],
  letter: [Text],
  passages: [Passage],
  question: Question,
) -> Finding? {
  claim if result is some(finding) {
    finding.kind == :rearranged
      and finding.question == question
      and describes(finding.changes, letter, paragraphs)
  }

  claim if result is none
      and passages.all(passage => not passage.is_change())
      and letter.all(source => not is_omitted(source, paragraphs, passages)) {
    has_same_words(paragraphs, letter)
  }

  restored = undone(paragraphs, passages.filter(passage => passage.is_change()))
  kept = letter.filter(source => not is_omitted(source, paragraphs, passages))
  if words_without_blanks(restored) == words_without_blanks(kept) { return none }

  Finding { kind: :rearranged, changes: changes_between(letter, paragraphs), question }
}

// Whether the findings give the whole paragraph as the sender's own, under this question.
pub spec fn credits(found: [Finding], paragraph: Text, question: Question) -> Bool {
  found.any(
    finding => finding.kind is :added | :edited
      and finding.question == question
      and finding.paragraphs.has(paragraph)
  )
}

// Whether the findings show all that the passage changed, if it did more than move the breaks.
spec fn shows(found: [Finding], passage: Passage, question: Question) -> Bool {
  is_copy(passage.written, passage.original)
    or found.any(
      finding => finding.kind == :edited
        and finding.question == question
        and finding.paragraphs == passage.written
        and describes(finding.changes, passage.original, passage.written)
    )
}

// Whether the letter has the paragraph under the same question, apart from where paragraphs break.
pub spec fn is_copied(paragraph: Paragraph, sent: [Paragraph], letter: [Paragraph]) -> Bool {
  original = texts_under(letter, paragraph.question)
  original.has(paragraph.text)
    or is_reflowed(paragraph.text, texts_under(sent, paragraph.question), original)
}

// Whether what the finding says is so of the paragraphs under its question.
spec fn is_true_of(finding: Finding, sent: [Paragraph], letter: [Paragraph]) -> Bool {
  written = texts_under(sent, finding.question)
  original = texts_under(letter, finding.question)

  // No change is reported if they wrote just the letter's words.
  (if finding.kind is :added | :edited | :omitted | :rearranged { not is_copy(written, original) })
    // It only credits the sender with what they put there, and never with a paragraph of the
    // letter's.
    and (if finding.kind is :added | :edited {
      every text in finding.paragraphs { written.has(text) and not original.has(text) }
    })
    // The text format gives just an edit's changes, so they mustn't leave one out.
    and (if finding.kind == :edited {
      any sources: List<Text> {
        sources.all(source => original.has(source))
          and describes(finding.changes, sources, finding.paragraphs)
      }
    })
    // A rearrangement shows every difference under its question.
    and if finding.kind == :rearranged { describes(finding.changes, original, written) }
}

// Whether the sender has the letter's paragraph under its question, or the findings say what became
// of it.
spec fn accounts_for(found: [Finding], at: Int, sent: [Paragraph], letter: [Paragraph]) -> Bool {
  source = letter.get(at) else return false
  written = texts_under(sent, source.question)
  written.has(source.text) or names_omission(found, at, source.question) or any passage: Passage {
    passage.original.has(source.text)
      and is_drawn_from(passage, written, texts_under(letter, source.question))
      and shows(found, passage, source.question)
  }
}

// Returns how what was sent differs from the letter under one question.
fn differences(sent: [Paragraph], letter: [Paragraph], question: Question) -> List<Finding> {
  claim every finding in result {
    finding.question == question
      and finding.kind is :added | :edited | :omitted | :rearranged
      and is_true_of(finding, sent, letter)
  }

  claim every paragraph in sent {
    if paragraph.question == question {
      credits(result, paragraph.text, question) or is_copied(paragraph, sent, letter)
    }
  }

  claim every at, source in letter {
    if source.question == question { accounts_for(result, at, sent, letter) }
  }

  claim if result.is_empty() {
    has_same_words(texts_under(sent, question), texts_under(letter, question))
  }

  written = texts_under(sent, question)
  original = texts_under(letter, question)
  if additions(written, original) is some(own) {
    return own.map(text => Finding { kind: :added, paragraphs: [text], question })
  }

  passages = own_passages(written, original)
  var found = passages.filter_map(passage => passage.finding(question))

  prove every passage in passages {
    is_drawn_from(passage, written, original)
      and (passage.original.is_empty() or shows(found, passage, question))
  }

  found += omissions(written, letter, passages, question)
  if rearrangement(written, original, passages, question) is some(finding) { found.push(finding) }
  found
}

fn questions_in(sent: [Paragraph], letter: [Paragraph]) -> List<Question> {
  claim every paragraph in sent { result.has(paragraph.question) }
  claim every paragraph in letter { result.has(paragraph.question) }

  var questions = Set.of(sent.map(paragraph => paragraph.question))
  questions.extend(letter.map(paragraph => paragraph.question))
  questions.keys().sorted()
}

fn all_differences(sent: [Paragraph], letter: [Paragraph]) -> List<Finding> {
  claim every finding in result {
    finding.kind != :unchanged and is_true_of(finding, sent, letter)
  }

  claim every paragraph in sent {
    credits(result, paragraph.text, paragraph.question) or is_copied(paragraph, sent, letter)
  }

  claim every at in 0..letter.size { accounts_for(result, at, sent, letter) }
  claim if result.is_empty() {
    every question: Question {
      has_same_words(texts_under(sent, question), texts_under(letter, question))
    }
  }

  questions = questions_in(sent, letter)
  var found = List<Finding>()
  for done, question in questions {
    invariant every paragraph in sent {
      if questions[..done].has(paragraph.question) {
        credits(found, paragraph.text, paragraph.question) or is_copied(paragraph, sent, letter)
      }
    }

    invariant every at, source in letter {
      if questions[..done].has(source.question) { accounts_for(found, at, sent, letter) }
    }

    invariant if found.is_empty() {
      every other in questions[..done] {
        has_same_words(texts_under(sent, other), texts_under(letter, other))
      }
    }

    found += differences(sent, letter, question)
  }

  prove every question: Question {
    questions.has(question)
      or (texts_under(sent, question).is_empty() and texts_under(letter, question).is_empty())
  }

  found
}

// Returns how the response differs from the letter, one question at a time. The letter is empty for
// an individual response.
pub fn findings(response: Response, letter: [Paragraph]) -> List<Finding> {
  spec sent = response.paragraphs

  // Every paragraph is reported whole under its question, unless it's word for word the letter's.
  claim every paragraph in sent {
    credits(result, paragraph.text, paragraph.question) or is_copied(paragraph, sent, letter)
  }

  claim every finding in result { is_true_of(finding, sent, letter) }

  // Leaving out a part of the letter is a change too.
  claim every at in 0..letter.size { accounts_for(result, at, sent, letter) }

  // Nobody is said to have sent the letter unless they wrote just its words under each question, in
  // its order.
  claim if result.any(finding => finding.kind == :unchanged) {
    every question: Question {
      has_same_words(texts_under(sent, question), texts_under(letter, question))
    }
  }

  // Everyone who did is, wherever they put its breaks.
  spec is_faithful = every question: Question {
    is_copy(texts_under(sent, question), texts_under(letter, question))
  }

  claim if is_faithful and not letter.is_empty() {
    result.any(finding => finding.kind == :unchanged)
  }

  // The sign-off is given whole, under no question.
  claim response.sign_off.is_empty()
    or result.any(
      finding => finding.kind == :signed
        and finding.paragraphs == [response.sign_off.join(" ")]
        and finding.question == no_question
    )

  // Each warning is passed on.
  claim every text in response.warnings {
    result.any(finding => finding.kind == :warning and finding.paragraphs == [text])
  }

  claim not result.is_empty()

  var found = all_differences(response.paragraphs, letter)
  if found.is_empty() {
    found.push(Finding { kind: if letter.is_empty() { :empty } else { :unchanged } })
  }

  if not response.sign_off.is_empty() {
    found.push(Finding { kind: :signed, paragraphs: [response.sign_off.join(" ")] })
  }

  found + response.warnings.map(text => Finding { kind: :warning, paragraphs: [text] })
}
