// Works out the form letter behind a cluster. Nobody may have sent it unchanged, so it's taken from
// the most typical response, less any wording that most of the cluster doesn't share.
part proofs/letter

import ./answers
import ./blanks { blank }
import ./clusters { has_one_from_each }
import ./corpus { Corpus, Phrase, phrase_words, unquoted, words_of }
import ./prose { Paragraph }
import ./response { Writing }
import ./votes { with_repeats }

// Strangers often agree on fewer words than this, as in a greeting or "Sent from my phone".
pub const min_letter_words = 10

// Shorter paragraphs, such as headings and greetings, don't make a run of paragraphs.
const min_paragraph_words = 7

// Some of the typical response's words, by their positions.
data Span { start: Size, end: Size }

pub type Letter {
  pub readonly paragraphs: List<Paragraph>,
  spans: List<Span>,  // where each paragraph was read from
  // The phrase at each word of the typical response, or none if it's not in the letter.
  pub readonly phrases: List<Phrase?>,
  response_lengths: List<Int>,  // in words, for each response of the cluster
}

spec fn has_run_of(words: [[u8]], run: [[u8]]) -> Bool {
  any at in 0..=words.size - run.size { words[at..at + run.size] == run }
}

// Whether two different people wrote these words in a row, not counting what they quoted.
spec fn is_shared(run: [[u8]], writings: [Writing]) -> Bool {
  any a in writings {
    any b in writings {
      a.sender != b.sender and has_run_of(words_of(a), run) and has_run_of(words_of(b), run)
    }
  }
}

// Whether every word of the paragraph is shared, and so are any two, three or four in a row that
// have no blank among them.
pub spec fn has_only_shared_wording(paragraph: [u8], writings: [Writing]) -> Bool {
  opaque
  words = paragraph.word_list()
  every start in 0..words.size {
    every end in start + 1..=min(start + 4, words.size) {
      words[start..end].has(blank) or is_shared(words[start..end], writings)
    }
  }
}

// Returns what more than half of the lists have.
fn majority<T: Key + Copy + Owned>(lists: [[T]]) -> Set<T> {
  claim every item in result { 2 * lists.count(list => list.has(item)) > lists.size }

  var votes = Map<T, Int>()
  for at, list in lists {
    invariant every item: T {
      (votes.get(item) else 0) == lists[..at].count(done => done.has(item))
    }

    for item in Set.of(list) { votes.increment(item) }
  }

  votes.retain((_, count) => 2 * count > lists.size)
  Set.of(votes.keys())
}

// Returns, for each word of the paragraphs, whether its paragraph passes the test.
fn by_word(paragraphs: [(Text, Int)], passes: fn((Text, Int)) -> Bool) -> List<Bool> {
  paragraphs.flat_map(numbered => List.filled(numbered.0.words().count(), passes(numbered)))
}

// Returns, for each word of a text with these phrases, whether it's in a repeat that most people
// didn't make. The letter's own use of a phrase is taken to be the one in a paragraph that most
// people sent, or else the one in the longest stretch.
fn repeated_words(
  phrases: [Phrase?],
  is_in_agreed_paragraph: [Bool],
  agreed_repeats: Set<(Phrase, Int)>,
) -> List<Bool> {
  stretch_lengths =
    phrases.chunks_by(slot => slot is none).flat_map(run => List.filled(run.size, run.size))
  likeliest_first = List
    .filled_by(phrases.size, at => at)
    .sorted_by(
      at => (is_in_agreed_paragraph[at..at + phrase_words].has(false), -stretch_lengths[at])
    )

  var is_repeated = List.filled(is_in_agreed_paragraph.size, false), seen = Map<Phrase, Int>()
  for at in likeliest_first {
    phrase = phrases[at] else continue
    if seen.get(phrase) is some(count) and not agreed_repeats.has((phrase, count)) {
      for word in at..at + phrase_words { is_repeated[word] = true }
    }

    seen.increment(phrase)
  }

  is_repeated
}

spec fn is_in_a_phrase(first: Int, last: Int, is_marked: [Bool]) -> Bool {
  any at, marked in is_marked { marked and at <= first and last < at + phrase_words }
}

// Whether every few words in a row that are in one stretch are also in one marked phrase.
spec fn are_stretches(numbers: [Size?], is_marked: [Bool]) -> Bool {
  numbers.size == is_marked.size + phrase_words - 1 and every first in 0..numbers.size {
    every last in first..min(first + phrase_words, numbers.size) {
      if numbers[first] is not none and numbers[first] == numbers[last] {
        is_in_a_phrase(first, last, is_marked)
      }
    }
  }
}

// A stretch is a series of words whose phrases are all marked. Given a mark for each phrase of a
// text, returns the number of the stretch that each word is in.
fn stretches(is_marked: [Bool]) -> List<Size?> {
  claim are_stretches(result, is_marked)

  var numbers = List<Size?>.filled(is_marked.size + phrase_words - 1, none), start: Size = 0
  for at, marked in is_marked {
    invariant start <= at and every done in start..at { is_marked[done] }
    invariant every word, number in numbers {
      if number is some(begins) { begins <= word < at + phrase_words - 1 }
    }

    if not marked {
      start = at + 1
      continue
    }

    for word in at..at + phrase_words { numbers[word] = start }
  }

  numbers
}

// Phrases run across paragraph breaks, so people's own paragraphs can share a first or last word by
// chance. A sign-off shares few words too, but they're a good part of it.
fn is_personal(stretch_of_word: [Size?]) -> Bool {
  shared = stretch_of_word.count(stretch => stretch is not none)
  shared < 2 or (shared < phrase_words and 3 * shared < stretch_of_word.size)
}

// Whether every few words in a row that are in one stretch are shared.
spec fn has_shared_stretches(words: [[u8]], stretch_of_word: [Size?], writings: [Writing]) -> Bool {
  words.size == stretch_of_word.size and every first in 0..words.size {
    every last in first..min(first + 4, words.size) {
      if stretch_of_word[first] is not none and stretch_of_word[first] == stretch_of_word[last] {
        is_shared(words[first..last + 1], writings)
      }
    }
  }
}

// Whether `kept` has just blanks, and words from the places that `sources` gives. Those that are
// side by side were so in the text too, in one stretch.
spec fn is_excerpt(kept: [[u8]], sources: [Int], words: [[u8]], stretch_of_word: [Size?]) -> Bool {
  sources.size == kept.size
    and (every at, word in kept {
      word == blank
        or (words.get(sources[at]) == word and stretch_of_word.get(sources[at]) is some(some(_)))
    })
    and every at in 1..kept.size {
      kept[at - 1] == blank
        or kept[at] == blank
        or (sources[at] == sources[at - 1] + 1
          and stretch_of_word.get(sources[at]) == stretch_of_word.get(sources[at - 1]))
    }
}

// Returns the paragraph with a blank for the words in no stretch. A blank also goes where two
// stretches meet, since the writer left something out there.
fn blanked(paragraph: Str, stretch_of_word: [Size?], writings: ProofOnly<List<Writing>>) -> Text {
  proved require has_shared_stretches(paragraph.word_list(), stretch_of_word, writings)
  claim has_only_shared_wording(result, writings)

  if is_personal(stretch_of_word) { return blank }
  words = paragraph.words().list()
  var kept = List<Str>()
  spec var sources = List<Int>()
  for at, word in words {
    // `sources` follows where each kept word came from, which is what the lemma below goes by.
    invariant is_excerpt(kept, sources, words, stretch_of_word)
    invariant kept.last() is none or kept.last() == blank or sources.last() == at - 1

    is_common = stretch_of_word[at] is not none
    is_boundary = at > 0 and stretch_of_word[at] != stretch_of_word[at - 1]
    if (is_boundary or not is_common) and kept.last() != blank {
      kept.push(blank)
      spec sources += [at]
    }

    if is_common {
      kept.push(word)
      spec sources += [at]
    }
  }

  proof an_excerpt_is_shared(kept, sources, paragraph, stretch_of_word, writings)
  kept.join(" ")
}

fn is_substantial(paragraph: Paragraph) -> Bool {
  paragraph.text.words().count() >= min_paragraph_words
}

// Whether two substantial paragraphs follow each other, with none of the sender's own between them.
fn Letter.has_run(self) -> Bool {
  for at in 1..@paragraphs.size {
    are_adjacent = @spans[at - 1].end == @spans[at].start
    if are_adjacent and @paragraphs[at - 1..at + 1].all(is_substantial) { return true }
  }

  false
}

// Whether a text is sent for its own sake, given the lengths in words of the responses that have
// it: it's over half of most of them, or it's nearly all of a fair number.
fn stands_alone(word_count: Int, lengths: [Int]) -> Bool {
  mostly_copied = lengths.count(length => 2 * word_count > length)
  bare = lengths.count(length => 4 * word_count >= 3 * length)
  2 * mostly_copied > lengths.size or 10 * bare >= lengths.size
}

// Returns how many of the letter's words are in phrases that pass the test.
pub fn Letter.words_in(self, is_used: fn(Phrase) -> Bool) -> Int {
  is_marked = @phrases.map(slot => slot is some(phrase) and is_used(phrase))
  stretches(is_marked).count(stretch => stretch is not none)
}

pub fn Letter.word_count(self) -> Int { @words_in(_ => true) }

pub fn Letter.phrase_set(self) -> Set<Phrase> { Set.of(@phrases.filter_map(slot => slot)) }

// Whether it's too slight to be a form letter.
fn Letter.is_slight(self) -> Bool {
  runs = stretches(@phrases.map(slot => slot is not none)).chunks_by(stretch => stretch)
  if not runs.any(run => run[0] is not none and run.size >= min_letter_words) { return true }

  // A lone paragraph among people's own is likelier to be a question that they're all answering,
  // or their employer's disclaimer.
  not @has_run() and not stands_alone(@word_count(), @response_lengths)
}

fn agreed_phrases_of(cluster: [Size], corpus: Corpus) -> Set<Phrase> {
  proved require cluster.size >= 2 and has_one_from_each(cluster, corpus)
  claim every phrase in result { is_shared_phrase(phrase, corpus) }

  lists = cluster.map(member => corpus.phrases[member][..])
  agreed = majority(lists)
  prove every phrase in agreed { is_shared_phrase(phrase, corpus) } by {
    two_have_it(lists, phrase)
  }

  agreed
}

fn agreed_paragraphs_of(cluster: [Size], corpus: Corpus) -> Set<(Text, Int)> {
  proved require cluster.size >= 2 and has_one_from_each(cluster, corpus)
  claim every numbered in result { has_only_shared_wording(numbered.0, corpus.writings) }

  texts = cluster.map(member => with_repeats(unquoted(corpus.writings[member])))
  lists = texts.map(text => text[..])
  agreed = majority(lists)
  prove every at, list in lists {
    every numbered in list { has_paragraph(corpus.writings[cluster[at]], numbered.0) }
  }

  prove every numbered in agreed { has_only_shared_wording(numbered.0, corpus.writings) } by {
    two_have_it(lists, numbered)
    a_common_paragraph_is_shared(numbered.0, corpus.writings)
  }

  agreed
}

// Returns the typical response's paragraphs if most of the cluster wrote just its words. They're
// all the letter's then, even one of a single word that nobody else set apart.
fn reflowed_paragraphs_of(typical: Size, cluster: [Size], corpus: Corpus) -> List<(Text, Int)> {
  proved require cluster.size >= 2 and has_one_from_each(cluster, corpus) and cluster.has(typical)
  claim every numbered in result { has_only_shared_wording(numbered.0, corpus.writings) }

  texts = unquoted(corpus.writings[typical])
  words = prose.words(texts)
  copiers = cluster.filter(member => prose.words(unquoted(corpus.writings[member])) == words)
  if 2 * copiers.size <= cluster.size { return [] }

  prove every member in copiers {
    cluster.has(member) and words_of(corpus.writings[member]) == words_of(corpus.writings[typical])
  }

  prove copiers.all_distinct(member => corpus.writings[member].sender)
  prove corpus.writings[copiers[0]].sender != corpus.writings[copiers[1]].sender
  prove every text in texts { has_only_shared_wording(text, corpus.writings) } by {
    a_reflowed_paragraph_is_shared(
      text,
      corpus.writings[typical],
      corpus.writings[copiers[0]],
      corpus.writings[copiers[1]],
      corpus.writings,
    )
  }

  with_repeats(texts)
}

fn agreed_repeats_of(cluster: [Size], corpus: Corpus) -> Set<(Phrase, Int)> {
  repeats =
    cluster.map(member => with_repeats(corpus.phrases[member]).filter(((_, before)) => before > 0))
  majority(repeats.map(list => list[..]))
}

fn kept_phrases(used: [Phrase], agreed: Set<Phrase>, is_surplus: [Bool]) -> List<Phrase?> {
  claim result.size == used.size
    and every at, slot in result { slot is none or agreed.has(used[at]) }

  var phrases = List<Phrase?>()
  for at, phrase in used {
    is_kept = agreed.has(phrase) and not is_surplus[at..at + phrase_words].has(true)
    phrases.push(if is_kept { phrase } else { none })
  }

  phrases
}

// Returns the phrase at each word of the typical response, or none if it's not in the letter.
fn letter_phrases(
  used: [Phrase],
  paragraphs: [(Text, Int)],
  agreed_phrases: Set<Phrase>,
  agreed_paragraphs: Set<(Text, Int)>,
  agreed_repeats: Set<(Phrase, Int)>,
) -> List<Phrase?> {
  claim result.size == used.size
    and every at, slot in result { slot is none or agreed_phrases.has(used[at]) }

  // Repeats of whole paragraphs go first, since one may be too short to have a phrase of its own.
  is_pasted =
    by_word(paragraphs, numbered => numbered.1 > 0 and not agreed_paragraphs.has(numbered))
  is_repeated = repeated_words(
    kept_phrases(used, agreed_phrases, is_pasted),
    by_word(paragraphs, numbered => agreed_paragraphs.has(numbered)),
    agreed_repeats,
  )
  kept_phrases(
    used,
    agreed_phrases,
    List.filled_by(is_pasted.size, at => is_pasted[at] or is_repeated[at]),
  )
}

// Returns the letter's paragraphs, with a blank for each one that's the sender's own.
fn outline_of(
  paragraphs: [(Text, Int)],
  agreed: Set<(Text, Int)>,
  stretch_of_word: [Size?],
  writings: ProofOnly<List<Writing>>,
) -> List<Text> {
  proved require every numbered in agreed { has_only_shared_wording(numbered.0, writings) }
  proved require has_shared_stretches(
    paragraphs.flat_map(numbered => numbered.0.word_list()),
    stretch_of_word,
    writings,
  )
  claim every paragraph in result { has_only_shared_wording(paragraph, writings) }

  var outline = List<Text>(), start = 0
  for at, numbered in paragraphs {
    invariant start == paragraphs[..at].flat_map(done => done.0.word_list()).size

    end = start + numbered.0.words().count()
    proof piece_in_place(paragraphs, at, each => each.0.word_list())
    proof part_has_shared_stretches(
      paragraphs.flat_map(each => each.0.word_list()),
      stretch_of_word,
      start,
      end,
      writings,
    )
    outline.push(
      if agreed.has(numbered) {
        numbered.0
      } else {
        blanked(numbered.0, stretch_of_word[start..end], writings)
      }
    )
    start = end
  }

  outline
}

// Returns none if what the cluster shares is too slight to be a form letter.
pub fn Letter.behind(cluster: [Size], corpus: Corpus) -> Letter? {
  proved require cluster.size >= 2 and has_one_from_each(cluster, corpus)
  claim if result is some(found) {
    every paragraph in found.paragraphs { has_only_shared_wording(paragraph.text, corpus.writings) }
  }

  agreed_phrases = agreed_phrases_of(cluster, corpus)
  var agreed_paragraphs = agreed_paragraphs_of(cluster, corpus)
  typical = try cluster.max_by(
    member => (
      Set.of(corpus.phrases[member]).count(phrase => agreed_phrases.has(phrase)),
      with_repeats(unquoted(corpus.writings[member]))
        .count(numbered => agreed_paragraphs.has(numbered)),
      -corpus.phrases[member].size,
    )
  )

  if corpus.phrases[typical].is_empty() { return none }

  agreed_paragraphs.extend(reflowed_paragraphs_of(typical, cluster, corpus))
  paragraphs = with_repeats(unquoted(corpus.writings[typical]))
  phrases = letter_phrases(
    corpus.phrases[typical],
    paragraphs,
    agreed_phrases,
    agreed_paragraphs,
    agreed_repeats_of(cluster, corpus),
  )
  is_marked = phrases.map(slot => slot is not none)
  stretch_of_word = stretches(is_marked)
  proof stretches_are_shared(corpus, typical, is_marked, stretch_of_word)
  proof flat_map_same(
    paragraphs,
    numbered => numbered.0.word_list(),
    unquoted(corpus.writings[typical]),
    paragraph => paragraph.word_list(),
  )
  outline = outline_of(paragraphs, agreed_paragraphs, stretch_of_word, proof_only(corpus.writings))

  response_lengths: List<Int> =
    cluster.map(member => corpus.phrases[member].size + phrase_words - 1)
  var letter = Letter { paragraphs: [], spans: [], phrases, response_lengths }, start: Size = 0
  for at, written in corpus.writings[typical].paragraphs.filter(other => not other.is_quoted) {
    span = Span { start, end: start + written.text.words().count() }
    start = span.end
    if outline[at] == blank { continue }
    letter.paragraphs.push(Paragraph { text: outline[at], question: written.question })
    letter.spans.push(span)
  }

  if letter.is_slight() { none } else { letter }
}

// Takes the letter's paragraphs, each under the question that it belongs to. Returns none if what's
// left is too slight to be a form letter.
pub fn Letter.without_short_answers(self, placed: [Paragraph]) -> Letter? {
  require placed.size == @paragraphs.size
  claim if result is some(found) {
    every paragraph in found.paragraphs { placed.has(paragraph) }
  }

  long = answers.long_questions(placed)
  var letter = Letter { ..self, paragraphs: [], spans: [] }
  var is_kept = List.filled(@phrases.size + phrase_words - 1, false)
  for at, paragraph in placed {
    if not long.has(paragraph.question) { continue }
    letter.paragraphs.push(paragraph)
    letter.spans.push(@spans[at])
    for word in @spans[at].start..@spans[at].end { is_kept[word] = true }
  }

  for at, edit slot in letter.phrases {
    if is_kept[at..at + phrase_words].has(false) { slot = none }
  }

  if letter.is_slight() { none } else { letter }
}
