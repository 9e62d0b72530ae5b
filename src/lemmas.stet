// Facts about text that several modules' proofs need.

pub proof fn in_itself(text: [u8]) {
  claim text.contains(text)
  prove appears_at(text, text, 0)
}

pub proof fn in_sum(first: [u8], second: [u8], part: [u8]) {
  claim if first.contains(part) or second.contains(part) { (first + second).contains(part) }
  prove every at in 0..=first.size {
    if appears_at(first, part, at) { appears_at(first + second, part, at) }
  }

  prove every at in 0..=second.size {
    if appears_at(second, part, at) { appears_at(first + second, part, first.size + at) }
  }
}

pub proof fn in_joined(pieces: [[u8]], separator: [u8], at: Int, part: [u8]) {
  require 0 <= at < pieces.size
  claim if pieces[at].contains(part) { pieces.join(separator).contains(part) }

  last = pieces.size - 1
  before = pieces[..last].join(separator)
  if at < last { in_joined(pieces[..last], separator, at, part) }
  in_sum(before, separator, part)
  in_sum(before + separator, pieces[last], part)
}

pub spec fn is_space(byte: u8) -> Bool { byte is ' ' | '\t' | '\n' | '\r' | 12 }

pub spec fn is_word(text: [u8]) -> Bool {
  text.size > 0 and every byte in text { not is_space(byte) }
}

pub proof fn words_are_words(text: [u8]) {
  claim every word in text.word_list() { is_word(word) }
}

pub proof fn one_word(word: [u8]) {
  require is_word(word)
  claim word.word_list() == [word]
}

proof fn words_after_space(space: u8, text: [u8]) {
  require is_space(space)
  claim ([space] + text).word_list() == text.word_list()

  spec whole = [space] + text
  start = text.word_start(0)
  prove whole.word_start(0) == start + 1
  if start < text.size {
    end = text.word_end(start + 1)
    prove whole.word_end(start + 2) == end + 1
    prove whole[start + 1..end + 1] == text[start..end] and whole[end + 1..] == text[end..]
  }
}

// A text can be cut at a space without changing its words.
pub proof fn words_around(first: [u8], space: u8, second: [u8]) {
  require is_space(space)
  decreases first.size
  claim (first + [space] + second).word_list() == first.word_list() + second.word_list()

  whole = first + [space] + second
  if first.size == 0 {
    words_after_space(space, second)
  } else if is_space(first[0]) {
    prove first == [first[0]] + first[1..] and whole == [first[0]] + (first[1..] + [space] + second)
    words_after_space(first[0], first[1..])
    words_after_space(first[0], first[1..] + [space] + second)
    words_around(first[1..], space, second)
  } else {
    end = first.word_end(1)
    prove whole[first.size] == space
    prove whole.word_start(0) == 0 and whole.word_end(1) == end
    prove whole[..end] == first[..end] and whole[end..] == first[end..] + [space] + second
    words_around(first[end..], space, second)
  }
}

pub proof fn words_around_gap(first: [u8], gap: [u8], second: [u8]) {
  require gap.size > 0, every byte in gap { is_space(byte) }
  claim (first + gap + second).word_list() == first.word_list() + second.word_list()

  last = gap.size - 1
  prove first + gap + second == first + gap[..last] + [gap[last]] + second
  words_around(first + gap[..last], gap[last], second)
  if last > 0 { words_around_gap(first, gap[..last], []) }
}

pub proof fn joined_words_read_back(words: [[u8]]) {
  require every word in words { is_word(word) }
  claim words.join(" ").word_list() == words

  if words.size > 0 {
    last = words.size - 1
    one_word(words[last])
    joined_words_read_back(words[..last])
    words_around(words[..last].join(" "), ' ', words[last])
  }
}
