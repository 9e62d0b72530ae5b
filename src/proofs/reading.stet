// The terms of the claims about a copy's contents, and lemmas for them.
part of reading

// The last question that was started above this paragraph, since the text last started over.
spec fn question_above(cuts: [Cut], restarts: [Size], at: Int) -> Question {
  if at <= 0 or restarts.any(restart => restart == at) { return no_question }
  cuts.get(at - 1)?.last_question else question_above(cuts, restarts, at - 1)
}

spec fn own_words(cut: Cut, is_signed: Bool, question: Question) -> List<Paragraph> {
  if not is_signed and cut.opening is some(opening) {
    [Paragraph { ..opening, question }] + cut.answers
  } else {
    cut.answers
  }
}

spec fn signed_words(cut: Cut, is_signed: Bool) -> List<Text> {
  if is_signed and cut.opening is some(opening) { [opening.text] } else { [] }
}

// Whether it has all the words of the first `count` paragraphs, but for those that are ignored.
// Only a whole paragraph that's word for word in the list is.
spec fn are_contents_of(
  contents: Contents,
  cuts: [Cut],
  count: Int,
  restarts: [Size],
  signed: Set<Size>,
  ignored: [Text],
) -> Bool {
  if count > cuts.size { return false }
  kept = range_list(0, count).filter(at => not ignored.has(cuts[at].whole.text))
  contents.as_sent == kept.map(at => cuts[at].whole)
    and contents.own == kept.flat_map(
      at => own_words(cuts[at], signed.has(at), question_above(cuts, restarts, at))
    )
    and contents.sign_off == kept.flat_map(at => signed_words(cuts[at], signed.has(at)))
}

// Those of the first `count` paragraphs that are neither signed nor ignored.
spec fn unsigned(
  paragraphs: [Paragraph],
  count: Int,
  signed: Set<Size>,
  ignored: [Text],
) -> List<Paragraph> {
  range_list(0, min(count, paragraphs.size))
    .filter(at => not signed.has(at) and not ignored.has(paragraphs[at].text))
    .map(at => paragraphs[at])
}

spec fn are_uncut(cuts: [Cut], paragraphs: [Paragraph]) -> Bool {
  cuts.size == paragraphs.size and every at, whole in paragraphs {
    cuts[at] == Cut { whole, opening: whole } and whole.question == no_question
  }
}

proof fn uncut_paragraphs_stay(
  cuts: [Cut],
  paragraphs: [Paragraph],
  count: Int,
  restarts: [Size],
  signed: Set<Size>,
  ignored: [Text],
) {
  require 0 <= count <= cuts.size, are_uncut(cuts, paragraphs)
  claim question_above(cuts, restarts, count) == no_question
  claim range_list(0, count)
      .filter(at => not ignored.has(cuts[at].whole.text))
      .flat_map(at => own_words(cuts[at], signed.has(at), question_above(cuts, restarts, at)))
    == unsigned(paragraphs, count, signed, ignored)

  if count > 0 {
    uncut_paragraphs_stay(cuts, paragraphs, count - 1, restarts, signed, ignored)
  }
}
