// Finds the letter's words in a response whose paragraphs break in other places. It only proposes
// which paragraphs go together, and alignment.stet checks whether their words are the same.
import diff
import ./blanks { without_blanks }
import ./corpus { phrase_words }

// The latest paragraph of some that have the letter's first words, and the step before it.
data Step { place: Size, previous: Size? }

// Finds a copy of the letter among the sender's own paragraphs. Returns the positions of some that
// together have just the wanted words, in order, or none if no choice of them does. A whole
// paragraph of the letter is never passed over, since it isn't the sender's own.
pub fn places_of_copy(wanted: [Str], paragraphs: [Text], letter: [Text]) -> Set<Size>? {
  // A paragraph may fit by chance, so each count of words that can be reached is kept, with the
  // step that reached it.
  var steps = List<Step>(), reached = Map<Size, Size?>()
  reached[0] = none
  for place, paragraph in paragraphs {
    written = paragraph.words().list()
    ends = reached.filter_map((start, previous) => {
      if wanted[start..].first_items(written.size) != written { return none }
      (start + written.size, previous)
    })

    if letter.has(paragraph) { reached.clear() }
    for (end, previous) in ends {
      if reached.has(end) { continue }
      reached[end] = steps.size
      steps.push(Step { place, previous })
    }
  }

  var places = Set<Size>(), last = try reached.get(wanted.size)
  while last is some(at) {
    places.add(steps[at].place)
    last = steps[at].previous
  }

  places
}

// A word, its position in the text, its paragraph's, and how many words that has on each side of
// it.
data Word { text: Str, at: Int, paragraph: Size, before: Int, after: Int }

fn words_in(paragraphs: [Text]) -> List<Word> {
  var found = List<Word>()
  for paragraph, text in paragraphs {
    written = without_blanks(text)
    for before, word in written {
      found.push(Word {
        text: word,
        at: found.size,
        paragraph,
        before,
        after: written.size - 1 - before,
      })
    }
  }

  found
}

// A word of the letter, and the same word in the response.
data Pair { original: Word, written: Word }

fn pairs_of(paragraphs: [Text], letter: [Text]) -> List<Pair> {
  (original, written) = (words_in(letter), words_in(paragraphs))
  var pairs = diff.items(original.map(word => word.text), written.map(word => word.text))
    .filter_map(change => {
      :same(i, j) = change else return none
      Pair { original: original[i], written: written[j] }
    })

  // The diff may take a paragraph's first words, such as "I", from an earlier one that has them
  // too.
  for at in reverse 1..pairs.size {
    next = pairs[at]
    if next.original.before == 0 or next.written.before == 0 { continue }
    pair = Pair { original: original[next.original.at - 1], written: written[next.written.at - 1] }
    if pair.original.text == pair.written.text { pairs[at - 1] = pair }
  }

  pairs
}

// Returns how many words are between the pairs, in the text that has fewer.
fn words_between(first: Pair, second: Pair) -> Int {
  min(second.original.at - first.original.at, second.written.at - first.written.at) - 1
}

fn are_adjacent(first: Pair?, second: Pair?) -> Bool {
  (some(a), some(b)) = (first, second) else return false
  a.original.at + 1 == b.original.at and a.written.at + 1 == b.written.at
}

// Takes the pairs that are in one paragraph of each text. Whether they're two thirds of the stretch
// where those two overlap, and so not just words that any texts have in common.
fn is_overlap(run: [Pair], previous: Pair?, next: Pair?) -> Bool {
  (first, last) = (run[0], run[run.size - 1])
  is_phrase = run.size >= phrase_words
  if not (is_phrase or are_adjacent(previous, first) or are_adjacent(last, next)) { return false }

  // The overlap reaches to the end of either paragraph, or to the next word that's paired.
  var before = min(first.original.before, first.written.before)
  var after = min(last.original.after, last.written.after)
  if is_phrase and previous is some(other) { before = min(before, words_between(other, first)) }
  if is_phrase and next is some(other) { after = min(after, words_between(last, other)) }
  3 * run.size >= 2 * (before + 2 + words_between(first, last) + after)
}

// Some of a response's paragraphs, and those of the letter that they rework, by their positions.
pub data Link { places: List<Size>, sources: List<Size> }

pub fn Link.is_beside(self, place: Size) -> Bool {
  @places[0] - 1 <= place <= @places[@places.size - 1] + 1
}

// Returns the stretches of the letter whose breaks the sender moved, whatever else they changed.
pub fn reflows(paragraphs: [Text], letter: [Text]) -> List<Link> {
  is_intact = letter.map(
    text => paragraphs.count(other => other == text) >= letter.count(other => other == text)
  )
  runs = pairs_of(paragraphs, letter)
    .chunks_by(pair => (pair.written.paragraph, pair.original.paragraph))
  var links = List<Link>()
  for at, run in runs {
    (place, source) = (run[0].written.paragraph, run[0].original.paragraph)
    if is_intact[source] { continue }
    if not is_overlap(run, runs.get(at - 1)?.last(), runs.get(at + 1)?.first()) { continue }
    if links.last()?.places.last() == place {
      links[links.size - 1].sources.push(source)
    } else if links.last()?.sources.last() == source {
      links[links.size - 1].places.push(place)
    } else {
      links.push(Link { places: [place], sources: [source] })
    }
  }

  links.filter(link => link.places.size > 1 or link.sources.size > 1)
}
