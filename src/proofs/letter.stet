// Proves that a letter has no wording that only one sender used.
part of letter

proof fn two_have_it<T: Equal + Exact>(lists: [[T]], item: T) {
  require lists.count(list => list.has(item)) >= 2
  claim any i, a in lists {
    any b in lists[..i] { a.has(item) and b.has(item) }
  }

  last = lists.size - 1
  if lists[..last].count(list => list.has(item)) >= 2 { two_have_it(lists[..last], item) }
}

proof fn piece_in_place<T: Exact>(items: [T], at: Int, piece_of: fn(T) -> List<List<u8>>) {
  require 0 <= at < items.size

  spec start = items[..at].flat_map(piece_of).size
  spec end = start + piece_of(items[at]).size
  claim end <= items.flat_map(piece_of).size
    and items.flat_map(piece_of)[start..end] == piece_of(items[at])
}

proof fn part_of_a_run(words: [[u8]], at: Int, run: [[u8]], start: Int, end: Int) {
  require 0 <= at,
    at + run.size <= words.size,
    words[at..at + run.size] == run,
    0 <= start <= end <= run.size
  claim has_run_of(words, run[start..end])

  prove words[at + start..at + start + run[start..end].size] == run[start..end]
}

pub spec fn has_paragraph(writing: Writing, paragraph: Text) -> Bool {
  writing.paragraphs.filter(other => not other.is_quoted).map(other => other.text).has(paragraph)
}

proof fn a_paragraph_has_runs(writing: Writing, paragraph: Text, start: Int, end: Int) {
  require 0 <= start <= end <= paragraph.word_list().size
  claim if has_paragraph(writing, paragraph) {
    has_run_of(words_of(writing), paragraph.word_list()[start..end])
  }

  own = writing.paragraphs.filter(other => not other.is_quoted).map(other => other.text)
  if own.find_where(other => other == paragraph) is some(at) {
    part_of_a_run(
      words_of(writing),
      own[..at].flat_map(other => other.word_list()).size,
      paragraph.word_list(),
      start,
      end,
    )
  }
}

pub proof fn a_common_paragraph_is_shared(paragraph: Text, writings: [Writing]) {
  claim every a in writings {
    every b in writings {
      if a.sender != b.sender and has_paragraph(a, paragraph) and has_paragraph(b, paragraph) {
        has_only_shared_wording(paragraph, writings)
      }
    }
  }

  words = paragraph.word_list()
  prove every a in writings {
    every start in 0..words.size {
      every end in start + 1..=words.size {
        if has_paragraph(a, paragraph) { has_run_of(words_of(a), words[start..end]) }
      }
    }
  } by {
    a_paragraph_has_runs(a, paragraph, start, end)
  }
}

proof fn a_reflowed_paragraph_is_shared(
  paragraph: Text,
  source: Writing,
  a: Writing,
  b: Writing,
  writings: [Writing],
) {
  require has_paragraph(source, paragraph), writings.has(a), writings.has(b), a.sender != b.sender
  require words_of(a) == words_of(source), words_of(b) == words_of(source)
  claim has_only_shared_wording(paragraph, writings)

  words = paragraph.word_list()
  prove every start in 0..words.size {
    every end in start + 1..=words.size { is_shared(words[start..end], writings) }
  } by {
    a_paragraph_has_runs(source, paragraph, start, end)
  }
}

spec fn is_shared_phrase(phrase: Int, corpus: Corpus) -> Bool {
  any a, ours in corpus.phrases {
    any b, theirs in corpus.phrases {
      corpus.writings.get(a)?.sender != corpus.writings.get(b)?.sender
        and ours.has(phrase)
        and theirs.has(phrase)
    }
  }
}

proof fn a_phrase_has_runs(
  corpus: Corpus,
  member: Int,
  at: Int,
  first: Int,
  last: Int,
  other: Int,
) {
  require 0 <= member < corpus.phrases.size,
    0 <= other < corpus.phrases.size,
    0 <= at < corpus.phrases[member].size
  require at <= first <= last < at + phrase_words
  claim if corpus.phrases[other].has(corpus.phrases[member][at]) {
    has_run_of(words_of(corpus.writings[other]), words_of(corpus.writings[member])[first..last + 1])
  }

  words = words_of(corpus.writings[member])
  run = words[at..at + phrase_words]
  if corpus.phrases[other].find_where(phrase => phrase == corpus.phrases[member][at])
      is some(there) {
    part_of_a_run(words_of(corpus.writings[other]), there, run, first - at, last + 1 - at)
  }
}

proof fn a_phrase_is_shared(corpus: Corpus, member: Int, at: Int, first: Int, last: Int) {
  require 0 <= member < corpus.phrases.size, 0 <= at < corpus.phrases[member].size
  require at <= first <= last < at + phrase_words,
    is_shared_phrase(corpus.phrases[member][at], corpus)
  claim is_shared(words_of(corpus.writings[member])[first..last + 1], corpus.writings)

  run = words_of(corpus.writings[member])[first..last + 1]
  prove every other, used in corpus.phrases {
    if used.has(corpus.phrases[member][at]) { has_run_of(words_of(corpus.writings[other]), run) }
  } by {
    a_phrase_has_runs(corpus, member, at, first, last, other)
  }
}

proof fn stretches_are_shared(
  corpus: Corpus,
  member: Int,
  is_marked: [Bool],
  stretch_of_word: [Size?],
) {
  require 0 <= member < corpus.phrases.size,
    is_marked.size == corpus.phrases[member].size,
    is_marked.size > 0
  require every at, marked in is_marked {
    if marked { is_shared_phrase(corpus.phrases[member][at], corpus) }
  }

  require are_stretches(stretch_of_word, is_marked)
  claim has_shared_stretches(words_of(corpus.writings[member]), stretch_of_word, corpus.writings)

  words = words_of(corpus.writings[member])
  prove every first in 0..words.size {
    every last in first..min(first + 4, words.size) {
      if is_in_a_phrase(first, last, is_marked) {
        is_shared(words[first..last + 1], corpus.writings)
      }
    }
  } by {
    prove every at, marked in is_marked {
      if marked and at <= first and last < at + phrase_words {
        is_shared(words[first..last + 1], corpus.writings)
      }
    } by {
      a_phrase_is_shared(corpus, member, at, first, last)
    }
  }
}

proof fn part_has_shared_stretches(
  words: [[u8]],
  stretch_of_word: [Size?],
  start: Int,
  end: Int,
  writings: [Writing],
) {
  require has_shared_stretches(words, stretch_of_word, writings), 0 <= start <= end <= words.size
  claim has_shared_stretches(words[start..end], stretch_of_word[start..end], writings)
}

proof fn a_run_is_in_one_stretch(
  kept: [[u8]],
  sources: [Int],
  words: [[u8]],
  stretch_of_word: [Size?],
  start: Int,
  end: Int,
) {
  require is_excerpt(kept, sources, words, stretch_of_word), words.size == stretch_of_word.size
  require 0 <= start < end <= kept.size, not kept[start..end].has(blank)
  decreases end

  spec first = sources[start]
  spec last = sources[end - 1]
  claim 0 <= first
    and last == first + (end - 1 - start)
    and last < words.size
    and kept[start..end] == words[first..last + 1]
    and stretch_of_word[first] is not none
    and stretch_of_word[first] == stretch_of_word[last]

  if end > start + 1 {
    a_run_is_in_one_stretch(kept, sources, words, stretch_of_word, start, end - 1)
  }
}

proof fn an_excerpt_is_shared(
  kept: [[u8]],
  sources: [Int],
  paragraph: [u8],
  stretch_of_word: [Size?],
  writings: [Writing],
) {
  require is_excerpt(kept, sources, paragraph.word_list(), stretch_of_word)
  require has_shared_stretches(paragraph.word_list(), stretch_of_word, writings)
  claim has_only_shared_wording(kept.join(" "), writings)

  prove every start in 0..kept.size {
    every end in start + 1..=min(start + 4, kept.size) {
      if not kept[start..end].has(blank) { is_shared(kept[start..end], writings) }
    }
  } by {
    a_run_is_in_one_stretch(kept, sources, paragraph.word_list(), stretch_of_word, start, end)
  }
}
