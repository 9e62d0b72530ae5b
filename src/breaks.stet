// Finds the letter's words in a response whose paragraphs break in other places. It only proposes
// which paragraphs go together, and wording.stet checks whether their words are the same.

// The latest paragraph of some that have the letter's first words, and the step before it.
data Step { place: Size, previous: Size? }

// Returns the positions of some paragraphs that have just the wanted words, in order, if there are
// any. A whole paragraph of the letter is never passed over, since it isn't the sender's own.
pub fn spelling(wanted: [Str], paragraphs: [Text], letter: [Text]) -> Set<Size>? {
  // A paragraph may fit by chance, so each count of words that can be reached is kept, with the
  // step that reached it.
  var steps = List<Step>(), reached = Map<Size, Size?>()
  reached[0] = none
  for place, paragraph in paragraphs {
    written = paragraph.words().list()
    ends = reached.filter_map((start, previous) => {
      if wanted[start..].first_items(written.size) != written { return none }
      (start + written.size, previous)
    })

    if letter.has(paragraph) { reached.clear() }
    for (end, previous) in ends {
      if reached.has(end) { continue }
      reached[end] = steps.size
      steps.push(Step { place, previous })
    }
  }

  var places = Set<Size>(), last = try reached.get(wanted.size)
  while last is some(at) {
    places.add(steps[at].place)
    last = steps[at].previous
  }

  places
}
