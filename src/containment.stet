// Lemmas for proving that a piece of text is still there once more is added around it.

pub proof fn in_itself(text: [u8]) {
  claim text.contains(text)
  prove appears_at(text, text, 0)
}

pub proof fn in_sum(first: [u8], second: [u8], part: [u8]) {
  claim if first.contains(part) or second.contains(part) { (first + second).contains(part) }
  prove every at in 0..=first.size {
    if appears_at(first, part, at) { appears_at(first + second, part, at) }
  }

  prove every at in 0..=second.size {
    if appears_at(second, part, at) { appears_at(first + second, part, first.size + at) }
  }
}

pub proof fn in_joined(pieces: [[u8]], separator: [u8], at: Int, part: [u8]) {
  require 0 <= at < pieces.size
  claim if pieces[at].contains(part) { pieces.join(separator).contains(part) }

  last = pieces.size - 1
  before = pieces[..last].join(separator)
  if at < last { in_joined(pieces[..last], separator, at, part) }
  in_sum(before, separator, part)
  in_sum(before + separator, pieces[last], part)
}
