// Compares a sender's words with the letter's.
import diff
import ./lemmas

// How many unchanged words are shown on each side of a change.
const context_words = 4

pub fn common_words(original: [Str], written: [Str]) -> Int {
  diff.items(original, written).count(change => change is :same(_, _))
}

// Whether one text reads as an edit of the other: they're half alike, or one is mostly inside the
// other, as when a paragraph is cut short, split or joined to the next.
pub fn resembles(original: [Str], written: [Str]) -> Bool {
  common = common_words(original, written)
  4 * common >= original.size + written.size or 3 * common >= 2 * min(original.size, written.size)
}

type Mark = same | removed | added

// Returns the words that are left without those that have the mark.
spec fn without(marked: [(Mark, Str)], mark: Mark) -> List<List<u8>> {
  marked.flat_map(word => if word.0 == mark { [] } else { [word.1] })
}

fn mark_all(edit marked: List<(Mark, Str)>, mark: Mark, words: [Str]) {
  from words

  claim every other: Mark {
    without(marked, other) == without(old marked, other) + if other == mark { [] } else { words }
  }

  for word in words { marked.push((mark, word)) }
}

// The diff isn't proved, so it only proposes which words are the same. All the rest are changes.
fn marked_words(original: [Str], written: [Str]) -> List<(Mark, Str)> {
  // Both texts can be read from the marks, so a word that's marked the same really is.
  claim without(result, :added) == original and without(result, :removed) == written

  var marked = List<(Mark, Str)>(), before: Size = 0, after: Size = 0
  for change in diff.items(original, written) {
    invariant without(marked, :added) == original[..before]
      and without(marked, :removed) == written[..after]

    :same(i, j) = change else continue
    if i < before or j < after or original[i] != written[j] { continue }
    mark_all(edit marked, :removed, original[before..i])
    mark_all(edit marked, :added, written[after..j])
    mark_all(edit marked, :same, written[j..j + 1])
    before = i + 1
    after = j + 1
  }

  mark_all(edit marked, :removed, original[before..])
  mark_all(edit marked, :added, written[after..])
  marked
}

fn abridged(words: [Str], leading: Size, trailing: Size) -> Text {
  if words.size <= leading + trailing + 1 { return words.join(" ") }
  "{words.first_items(leading).join(" ")} … {words.last_items(trailing).join(" ")}".trim()
}

// A run of changed words is shown whole, inside the brackets for its mark.
spec fn bracketed(run: [(Mark, Str)]) -> [u8] {
  words = run.map(word => word.1).join(" ")
  match run.first()?.0 {
    some(:removed) => "[-" + words + "-]"
    some(:added) => "\{+" + words + "+}"
    else => ""
  }
}

// Whether the text shows every step of some way to turn the original into what was written.
pub spec fn shows_changes(text: [u8], original: [[u8]], written: [[u8]]) -> Bool {
  any marked: List<(Mark, Str)> {
    without(marked, :added) == original
      and without(marked, :removed) == written
      and every run in marked.chunks_by(word => word.0) { text.contains(bracketed(run)) }
  }
}

// Shows every change with a little context, as in "… that I [-oppose-] {+support+} the new …".
pub fn describe(original: [Str], written: [Str]) -> Text {
  claim shows_changes(result, original, written)

  marked = marked_words(original, written)
  runs = marked.chunks_by(word => word.0)
  var pieces = List<Text>()
  for at, run in runs {
    invariant pieces.size == at
    invariant every i in 0..at { pieces[i].contains(bracketed(runs[i])) }

    words = run.map(word => word.1)
    leading = if at == 0 { 0 } else { context_words }
    trailing = if at == runs.size - 1 { 0 } else { context_words }
    pieces.push(match run[0].0 {
      :same => abridged(words, leading, trailing)
      :removed => "[-{words.join(" ")}-]"
      :added => "\{+{words.join(" ")}+}"
    })

    proof lemmas.in_itself(pieces[at])
  }

  pieces.join(" ")
}
