// Facts about text that several modules' proofs need.

pub proof fn in_itself(text: [u8]) { claim text.contains(text) }

pub proof fn in_joined(pieces: [[u8]], separator: [u8], at: Int, part: [u8]) {
  require 0 <= at < pieces.size
  claim if pieces[at].contains(part) { pieces.join(separator).contains(part) }

  last = pieces.size - 1
  if at < last { in_joined(pieces[..last], separator, at, part) }
}

spec fn is_space(byte: u8) -> Bool { byte is ' ' | '\t' | '\n' | '\r' | 12 }

pub proof fn words_around_gap(first: [u8], gap: [u8], second: [u8]) {
  require gap.size > 0, every byte in gap { is_space(byte) }
  claim (first + gap + second).word_list() == first.word_list() + second.word_list()

  last = gap.size - 1
  if last > 0 { words_around_gap(first, gap[..last], []) }
}
