// Compares a sender's words with the letter's.
import diff

// How many unchanged words are shown on each side of a change.
const context_words = 4

// Whether one text reads as an edit of the other: they're half alike, or one is mostly inside the
// other, as when a paragraph is cut short, split or joined to the next.
pub fn resembles(original: [Str], written: [Str]) -> Bool {
  common = diff.items(original, written).count(change => change is :same(_, _))
  4 * common >= original.size + written.size or 3 * common >= 2 * min(original.size, written.size)
}

type Mark = same | removed | added

fn marked_words(original: [Str], written: [Str]) -> List<(Mark, Str)> {
  diff.items(original, written).map(change => match change {
    :same(_, at) => (Mark.same, written[at])
    :removed(at) => (Mark.removed, original[at])
    :added(at) => (Mark.added, written[at])
  })
}

fn abridged(words: [Str], leading: Size, trailing: Size) -> Text {
  if words.size <= leading + trailing + 1 { return words.join(" ") }
  "{words.first_items(leading).join(" ")} … {words.last_items(trailing).join(" ")}".trim()
}

// Shows every change with a little context, as in "… that I [-oppose-] {+support+} the new …".
pub fn describe(original: [Str], written: [Str]) -> Text {
  marked = marked_words(original, written)
  runs = marked.chunks_by(word => word.0)
  var pieces = List<Text>()
  for at, run in runs {
    words = run.map(word => word.1)
    leading = if at == 0 { 0 } else { context_words }
    trailing = if at == runs.size - 1 { 0 } else { context_words }
    pieces.push(match run[0].0 {
      :same => abridged(words, leading, trailing)
      :removed => "[-{words.join(" ")}-]"
      :added => "\{+{words.join(" ")}+}"
    })
  }

  pieces.join(" ")
}
