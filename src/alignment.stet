// Lines a response's paragraphs up with its letter's, to find what the sender changed. A guess may
// decide which paragraphs go together, but only an exact match with the letter can leave one out.
//
// Moved breaks are followed in two ways, and neither can do the other's job:
// - `additions` is for someone who kept all the letter's words, in order. It tries every choice of
//   paragraphs, so no breaks can mislead it, but it finds nothing if one word was changed.
// - `Alignment.by_likeness` is for everyone else. It goes by a diff of the words, which gets past
//   changes, but may pair the wrong use of a refrain, or miss a piece of a few words.
import ./blanks { blank, without_blanks, words_without_blanks }
import ./breaks { Link }
import ./changes
import ./prose { words }

// Paragraphs that the letter doesn't have, and those of the letter that they seem to rework.
pub data Passage { written: List<Text>, original: List<Text> = [] }

// How some paragraphs differ from the letter's, apart from where they break.
pub data Alignment {
  changed: List<Passage> = [],
  omitted: List<Text> = [],  // the letter's paragraphs that were left out
  is_rearranged: Bool = false,
}

pub spec fn is_drawn_from(passage: Passage, paragraphs: [Text], letter: [Text]) -> Bool {
  passage.written.all(text => paragraphs.has(text))
    and passage.original.all(text => letter.has(text))
}

// Whether they're word for word the original, wherever their breaks are. Its blanks may be left
// empty.
pub spec fn is_copy(written: [Text], original: [Text]) -> Bool {
  ours = written.flat_map(paragraph => paragraph.word_list())
  theirs = original.flat_map(source => source.word_list())
  ours == theirs or ours == theirs.filter(word => word != blank)
}

// Whether they have the same words in the same order, where a blank isn't a word.
pub spec fn has_same_words(written: [Text], original: [Text]) -> Bool {
  written.flat_map(paragraph => paragraph.word_list()).filter(word => word != blank)
    == original.flat_map(source => source.word_list()).filter(word => word != blank)
}

// Whether a paragraph, together with others of the sender's, is word for word some whole paragraphs
// of the letter. That's so if the sender only moved the breaks.
pub spec fn is_reflowed(paragraph: Text, paragraphs: [Text], letter: [Text]) -> Bool {
  any passage: Passage {
    passage.written.has(paragraph)
      and is_drawn_from(passage, paragraphs, letter)
      and is_copy(passage.written, passage.original)
  }
}

// Whether each of the sender's paragraphs is the letter's, or else is in one of the passages.
spec fn covers_response(changed: [Passage], paragraphs: [Text], letter: [Text]) -> Bool {
  every text in paragraphs {
    letter.has(text)
      or is_reflowed(text, paragraphs, letter)
      or any passage in changed { passage.written.has(text) }
  }
}

// Whether each of the letter's paragraphs was sent, reflowed, changed or omitted.
spec fn covers_letter(found: Alignment, paragraphs: [Text], letter: [Text]) -> Bool {
  every source in letter {
    paragraphs.has(source) or found.omitted.has(source) or any passage: Passage {
      passage.original.has(source)
        and is_drawn_from(passage, paragraphs, letter)
        and (is_copy(passage.written, passage.original) or found.changed.has(passage))
    }
  }
}

// Whether it leaves no paragraph of either text out, and credits the sender with none of the
// letter's. It may only be empty if they wrote just the letter's words.
pub spec fn is_alignment_of(found: Alignment, paragraphs: [Text], letter: [Text]) -> Bool {
  covers_response(found.changed, paragraphs, letter)
    and covers_letter(found, paragraphs, letter)
    and (every passage in found.changed {
      is_drawn_from(passage, paragraphs, letter)
        and every text in passage.written { not letter.has(text) }
    })
    and (every source in found.omitted { letter.has(source) })
    and if found.changed.is_empty() and found.omitted.is_empty() and not found.is_rearranged {
      has_same_words(paragraphs, letter)
    }
}

// Whether the sender did more than move paragraph breaks, or leave blanks empty.
fn Passage.is_change(self) -> Bool {
  claim result == not is_copy(@written, @original)

  written = words(@written)
  written != words_without_blanks(@original) and written != words(@original)
}

// Returns the sender's own paragraphs, if the others have just the letter's words, in order.
fn additions(paragraphs: [Text], letter: [Text]) -> List<Text>? {
  claim (result is some([])) == is_copy(paragraphs, letter)
  claim if result is some(own) {
    (every text in own { paragraphs.has(text) and not letter.has(text) }) and any copied: Passage {
      copied.original == letter
        and is_copy(copied.written, letter)
        and is_drawn_from(copied, paragraphs, letter)
        and every text in paragraphs { own.has(text) or copied.written.has(text) }
    }
  }

  if not Passage { written: paragraphs, original: letter }.is_change() { return [] }
  if letter.is_empty() { return paragraphs }

  // A template's own "___" may have been left as it was.
  places = try (breaks.places_of_copy(words_without_blanks(letter), paragraphs, letter)
    else breaks.places_of_copy(words(letter), paragraphs, letter))
  var copied = Passage { written: [], original: letter }, own = List<Text>()
  for at, paragraph in paragraphs {
    invariant if own.is_empty() { copied.written == paragraphs[..at] }
    invariant every text in own + copied.written { paragraphs.has(text) }
    invariant every text in paragraphs[..at] { own.has(text) or copied.written.has(text) }

    if places.has(at) { copied.written.push(paragraph) } else { own.push(paragraph) }
  }

  if copied.is_change() or own.any(text => letter.has(text)) { none } else { own }
}

spec fn texts_at(positions: [Size], texts: [Text]) -> List<Text> {
  positions.map(at => texts.get(at) else "")
}

fn Passage.of(link: Link, paragraphs: [Text], letter: [Text]) -> Passage {
  claim is_drawn_from(result, paragraphs, letter)
  claim result.written == texts_at(link.places, paragraphs)
    and result.original == texts_at(link.sources, letter)

  Passage {
    written: link.places.map(at => paragraphs[at]),
    original: link.sources.map(at => letter[at]),
  }
}

// A paragraph of the letter may have been split, so those that rework the same one go together.
fn add_paragraph(edit links: List<Link>, place: Size, sources: [Size]) {
  claim every other: Size {
    links.any(link => link.places.has(other))
      == ((old links).any(link => link.places.has(other)) or other == place)
  }

  if links.find_where(link => sources.any(source => link.sources.has(source))) is some(at) {
    links[at].places.push(place)
    links[at].sources += sources.filter(source => not links[at].sources.has(source))
  } else {
    links.push(Link { places: [place], sources })
  }
}

// Returns the reflow that the paragraph at this place goes with, if any. That's the one that it's
// in, or else one beside it that has a paragraph that it's like. A piece may be too short, or
// changed too much, to have been lined up with the rest.
fn reflow_for(place: Size, alike: [Size], reflows: [Link]) -> read Link? {
  reflows.first_where(link => link.places.has(place)) else reflows.first_where(
    link => link.is_beside(place) and alike.any(at => link.sources.has(at))
  )
}

// Returns the positions of the letter's paragraphs that the one at this place seems to rework.
// They're those of its reflow, and the missing ones that it's like and that no reflow has.
fn sources_of(
  place: Size,
  paragraph: Text,
  letter: [Text],
  missing: [Size],
  reflows: [Link],
) -> List<Size> {
  written = paragraph.words().list()
  alike = missing.filter(at => changes.resembles(without_blanks(letter[at]), written))

  // A piece of a reflow may be short, and so like many paragraphs. It has to hold one whole.
  is_piece = reflows.any(link => link.places.has(place))
  loose = alike
    .filter(at => not reflows.any(link => link.sources.has(at)))
    .filter(at => not is_piece or paragraph.contains(letter[at]))
  ((reflow_for(place, alike, reflows)?.sources else []) + loose).sorted()
}

// Links each paragraph that the letter lacks to those that it seems to rework, if any.
fn links_of(paragraphs: [Text], letter: [Text]) -> List<Link> {
  claim every at, text in paragraphs {
    letter.has(text) or any link in result { link.places.has(at) }
  }

  // Only a copy may have a paragraph of the letter's.
  claim every link in result {
    is_copy(texts_at(link.places, paragraphs), texts_at(link.sources, letter))
      or every text in texts_at(link.places, paragraphs) { not letter.has(text) }
  }

  reflows = breaks.reflows(paragraphs, letter)
  copies = reflows.filter(link => not Passage.of(link, paragraphs, letter).is_change())
  missing = List
    .filled_by(letter.size, at => Size(at))
    .filter(at => not paragraphs.has(letter[at]) and not copies.any(link => link.sources.has(at)))
  var links = List<Link>()
  for at, paragraph in paragraphs {
    invariant every done in 0..at {
      letter.has(paragraphs[done])
        or copies.any(link => link.places.has(done))
        or links.any(link => link.places.has(done))
    }

    invariant every other: Size {
      if links.any(link => link.places.has(other)) {
        other < at and not letter.has(paragraphs[other])
      }
    }

    if letter.has(paragraph) or copies.any(link => link.places.has(at)) { continue }
    add_paragraph(edit links, at, sources_of(at, paragraph, letter, missing, reflows))
  }

  copies + links
}

// Returns the paragraphs with those of each link put back as the letter has them.
fn undone(paragraphs: [Text], letter: [Text], links: [Link]) -> List<Text> {
  claim if links.is_empty() { result == paragraphs }

  var link_of = Map<Size, Size>()
  for at, link in links {
    for place in link.places { link_of[place] = at }
  }

  var restored = List<Text>(), previous: Size? = none
  for place, paragraph in paragraphs {
    number = link_of.get(place)
    if number is some(at) {
      if links[at].sources.is_empty() { continue }
      if number != previous { restored += links[at].sources.map(source => letter[source]) }
    } else {
      restored.push(paragraph)
    }

    previous = number
  }

  restored
}

fn Alignment.by_likeness(paragraphs: [Text], letter: [Text]) -> Alignment {
  claim is_alignment_of(result, paragraphs, letter)

  links = links_of(paragraphs, letter)
  passages = links.map(link => Passage.of(link, paragraphs, letter))
  omitted = letter.filter(
    source => not paragraphs.has(source)
      and not passages.any(passage => passage.original.has(source))
  )

  // Links take no account of order, but the letter's paragraphs can say something else in another,
  // as when "Yes" and "No" change places. Then undoing the changes doesn't give back the letter.
  edits = links.filter(link => Passage.of(link, paragraphs, letter).is_change())
  restored = undone(paragraphs, letter, edits)
  kept = letter.filter(source => not omitted.has(source))
  Alignment {
    changed: edits.map(link => Passage.of(link, paragraphs, letter)),
    omitted,
    is_rearranged: words_without_blanks(restored) != words_without_blanks(kept),
  }
}

pub fn Alignment.of(paragraphs: [Text], letter: [Text]) -> Alignment {
  claim is_alignment_of(result, paragraphs, letter)

  // Moving the breaks is never a change.
  claim if is_copy(paragraphs, letter) { result == Alignment {} }

  own = additions(paragraphs, letter) else return Alignment.by_likeness(paragraphs, letter)
  var changed = List<Passage>()
  for text in take own { changed.push(Passage { written: [text] }) }
  Alignment { changed }
}
