// Pulls a sender's own wording out of their response. A guess may decide how a paragraph is
// labeled, but only an exact match with the letter can leave it out.
import ./changes
import ./letter { blank }
import ./prose { words }
import ./response { Response }

pub type Kind = added | edited | omitted | unchanged | empty | warning

// One thing to tell the analyst about a response. Only an `edited` one has `changes`.
pub data Finding { kind: Kind, paragraphs: List<Text> = [], changes: Text = "" }

// Paragraphs that the letter doesn't have, and those of the letter that they seem to rework.
data Passage { written: List<Text>, original: List<Text> }

spec fn holds(passages: [Passage], paragraph: Text) -> Bool {
  passages.any(passage => passage.written.has(paragraph))
}

spec fn reworks(passages: [Passage], source: Text) -> Bool {
  passages.any(passage => passage.original.has(source))
}

spec fn is_drawn_from(passage: Passage, paragraphs: [Text], letter: [Text]) -> Bool {
  passage.written.all(text => paragraphs.has(text))
    and passage.original.all(text => letter.has(text))
}

// Whether a paragraph, together with others of the sender's, is word for word some whole paragraphs
// of the letter. That's so if the sender only moved the breaks.
pub spec fn is_reflowed(paragraph: Text, paragraphs: [Text], letter: [Text]) -> Bool {
  any passage: Passage {
    passage.written.has(paragraph)
      and is_drawn_from(passage, paragraphs, letter)
      and passage.written.join(" ") == passage.original.join(" ")
  }
}

// A blank isn't a word, so filling one in removes nothing.
fn without_blanks(original: [Str]) -> List<Str> { original.filter(word => word != blank) }

// A paragraph of the letter may have been split, so those that rework the same one go together.
fn add_paragraph(edit passages: List<Passage>, paragraph: Text, original: [Text]) {
  claim every text: Text {
    holds(passages, text) == (holds(old passages, text) or text == paragraph)
  }

  claim every text: Text {
    if reworks(passages, text) { reworks(old passages, text) or original.has(text) }
  }

  if not original.is_empty()
      and passages.find_where(passage => original.any(text => passage.original.has(text)))
        is some(at) {
    passages[at].written.push(paragraph)
    passages[at].original += original.filter(source => not passages[at].original.has(source))
  } else {
    passages.push(Passage { written: [paragraph], original })
  }
}

fn own_passages(paragraphs: [Text], letter: [Text]) -> List<Passage> {
  claim every text: Text {
    holds(result, text) == (paragraphs.has(text) and not letter.has(text))
  }

  missing = letter.filter(source => not paragraphs.has(source))
  var passages = List<Passage>()
  for paragraph in paragraphs {
    invariant every text: Text {
      if reworks(passages, text) { letter.has(text) }
    }

    if letter.has(paragraph) { continue }
    written = paragraph.words().list()
    original =
      missing.filter(source => changes.resembles(without_blanks(source.words().list()), written))
    add_paragraph(edit passages, paragraph, original)
  }

  passages
}

// Whether the finding shows every word that the sender added to these paragraphs, or took out.
spec fn describes(finding: Finding, original: [Text]) -> Bool {
  changes.shows_changes(
    finding.changes,
    original.flat_map(source => source.word_list()).filter(word => word != blank),
    finding.paragraphs.flat_map(paragraph => paragraph.word_list()),
  )
}

// Returns none if the sender only moved paragraph breaks.
fn Passage.finding(self) -> Finding? {
  claim match result {
    some(finding) => finding.paragraphs == @written and finding.kind is :added | :edited
    none => @written.join(" ") == @original.join(" ")
  }

  claim if result is some(finding) and finding.kind == :edited { describes(finding, @original) }

  if @original.is_empty() { return Finding { kind: :added, paragraphs: @written } }
  if @written.join(" ") == @original.join(" ") { return none }

  Finding {
    kind: :edited,
    paragraphs: @written,
    changes: changes.describe(without_blanks(words(@original)), words(@written)),
  }
}

spec fn names_omission(found: [Finding], at: Int) -> Bool {
  found.any(
    finding => finding.kind == :omitted
      and finding.paragraphs is [text]
      and text == "paragraph " + signed_decimal(at + 1)
  )
}

fn omissions(paragraphs: [Text], letter: [Text], passages: [Passage]) -> List<Finding> {
  claim every finding in result { finding.kind == :omitted }
  claim every at, source in letter {
    paragraphs.has(source) or reworks(passages, source) or names_omission(result, at)
  }

  var omitted = List<Finding>()
  for at, source in letter {
    if paragraphs.has(source) or passages.any(passage => passage.original.has(source)) { continue }
    omitted.push(Finding { kind: :omitted, paragraphs: ["paragraph {at + 1}"] })
  }

  omitted
}

// Whether the findings give the whole paragraph as the sender's own.
pub spec fn credits(found: [Finding], paragraph: Text) -> Bool {
  found.any(finding => finding.kind is :added | :edited and finding.paragraphs.has(paragraph))
}

// Whether the findings show all that the passage changed, if it did more than move the breaks.
spec fn shows(found: [Finding], passage: Passage) -> Bool {
  passage.written.join(" ") == passage.original.join(" ")
    or found.any(
      finding => finding.kind == :edited
        and finding.paragraphs == passage.written
        and describes(finding, passage.original)
    )
}

// Returns how the response differs from the letter, which is empty for an individual response.
pub fn findings(response: Response, letter: [Text]) -> List<Finding> {
  // Every paragraph is reported whole, unless it's word for word the letter's.
  claim every paragraph in response.paragraphs {
    credits(result, paragraph)
      or letter.has(paragraph)
      or is_reflowed(paragraph, response.paragraphs, letter)
  }

  // No paragraph of the letter is passed off as the sender's own.
  claim every text: Text {
    if credits(result, text) { response.paragraphs.has(text) and not letter.has(text) }
  }

  // The text format gives just an edit's changes, so they mustn't leave one out.
  claim every finding in result {
    if finding.kind == :edited {
      any original: List<Text> {
        original.all(source => letter.has(source)) and describes(finding, original)
      }
    }
  }

  // Leaving out a part of the letter is a change too.
  claim every at, source in letter {
    response.paragraphs.has(source) or names_omission(result, at) or any passage: Passage {
      passage.original.has(source)
        and is_drawn_from(passage, response.paragraphs, letter)
        and shows(result, passage)
    }
  }

  // Nobody is said to have sent the letter unless they wrote just its words, in its order.
  claim if result.any(finding => finding.kind == :unchanged) {
    words(response.paragraphs) == words(letter)
  }

  // Each warning is passed on.
  claim every text in response.warnings {
    result.any(finding => finding.kind == :warning and finding.paragraphs == [text])
  }

  claim not result.is_empty()

  passages = own_passages(response.paragraphs, letter)
  var found = passages.filter_map(passage => passage.finding())

  prove every passage in passages {
    is_drawn_from(passage, response.paragraphs, letter)
      and (passage.original.is_empty() or shows(found, passage))
  }

  found += omissions(response.paragraphs, letter, passages)
  if found.is_empty() {
    found.push(Finding { kind: if letter.is_empty() { :empty } else { :unchanged } })
  }

  found + response.warnings.map(text => Finding { kind: :warning, paragraphs: [text] })
}
