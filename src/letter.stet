// Works out the form letter behind a cluster. Nobody may have sent it unchanged, so it's taken from
// the most typical response, less any wording that most of the cluster doesn't share.
import ./corpus { Corpus, Phrase, phrase_words, unquoted }

// Stands in a letter's text where its senders wrote different things.
pub const blank = "___"

// Strangers often agree on fewer words than this, as in a greeting or "Sent from my phone".
pub const min_letter_words = 10

// Shorter paragraphs, such as headings and greetings, don't make a run of paragraphs.
const min_paragraph_words = 7

pub type Letter {
  pub readonly paragraphs: List<Text>,
  // The phrase at each word of the typical response, or none if it's not in the letter.
  pub readonly phrases: List<Phrase?>,
}

// Returns what more than half of the cluster's responses have.
fn majority<T: Key + Copy + Owned>(cluster: [Size], items_of: fn(Size) -> List<T>) -> Set<T> {
  var votes = Map<T, Int>()
  for member in cluster {
    for item in Set.of(items_of(member)) { votes.increment(item) }
  }

  votes.retain((_, count) => 2 * count > cluster.size)
  Set.of(votes.keys())
}

// Gives each paragraph with the number of times that it came before, so that a repeat gets a vote
// of its own. A letter may have a refrain, but someone who pastes it twice mustn't make it longer.
fn with_repeats(paragraphs: [Text]) -> List<(Text, Int)> {
  var seen = Map<Text, Int>(), numbered = List<(Text, Int)>()
  for paragraph in paragraphs {
    numbered.push((paragraph, seen.get(paragraph) else 0))
    seen.increment(paragraph)
  }

  numbered
}

// Returns, for each word of the paragraphs, whether it's in a repeat that most people didn't make.
fn surplus_words(paragraphs: [(Text, Int)], agreed: Set<(Text, Int)>) -> List<Bool> {
  paragraphs.flat_map(numbered => {
    List.filled(numbered.0.words().count(), numbered.1 > 0 and not agreed.has(numbered))
  })
}

// A stretch is a series of words whose phrases are all marked. Given a mark for each phrase of a
// text, returns the number of the stretch that each word is in.
fn stretches(is_marked: [Bool]) -> List<Size?> {
  var numbers = List<Size?>.filled(is_marked.size + phrase_words - 1, none), start: Size = 0
  for at, marked in is_marked {
    if not marked {
      start = at + 1
      continue
    }

    for word in at..at + phrase_words { numbers[word] = start }
  }

  numbers
}

// Phrases run across paragraph breaks, so people's own paragraphs can share a first or last word by
// chance. A sign-off shares few words too, but they're a good part of it.
fn is_personal(stretch_of_word: [Size?]) -> Bool {
  shared = stretch_of_word.count(stretch => stretch is not none)
  shared < 2 or (shared < phrase_words and 3 * shared < stretch_of_word.size)
}

// Returns the paragraph with a blank for the words in no stretch. A blank also goes where two
// stretches meet, since the writer left something out there.
fn blanked(paragraph: Str, stretch_of_word: [Size?]) -> Text {
  if is_personal(stretch_of_word) { return blank }
  var kept = List<Str>()
  for at, word in paragraph.words().list() {
    is_shared = stretch_of_word[at] is not none
    is_boundary = at > 0 and stretch_of_word[at] != stretch_of_word[at - 1]
    if (is_boundary or not is_shared) and kept.last() != blank { kept.push(blank) }
    if is_shared { kept.push(word) }
  }

  kept.join(" ")
}

fn is_substantial(paragraph: Str) -> Bool { paragraph.words().count() >= min_paragraph_words }

fn has_run(paragraphs: [Text]) -> Bool {
  paragraphs.split_where(paragraph => not is_substantial(paragraph)).any(run => run.size >= 2)
}

// Whether a text is sent for its own sake, given the lengths in words of the responses that have
// it: it's over half of most of them, or it's nearly all of a fair number.
fn stands_alone(word_count: Int, lengths: [Int]) -> Bool {
  mostly_copied = lengths.count(length => 2 * word_count > length)
  bare = lengths.count(length => 4 * word_count >= 3 * length)
  2 * mostly_copied > lengths.size or 10 * bare >= lengths.size
}

// Returns how many of the letter's words are in phrases that pass the test.
pub fn Letter.words_in(self, is_used: fn(Phrase) -> Bool) -> Int {
  is_marked = @phrases.map(slot => slot is some(phrase) and is_used(phrase))
  stretches(is_marked).count(stretch => stretch is not none)
}

pub fn Letter.word_count(self) -> Int { @words_in(_ => true) }

pub fn Letter.phrase_set(self) -> Set<Phrase> { Set.of(@phrases.filter_map(slot => slot)) }

// Returns none if what the cluster shares is too slight to be a form letter.
pub fn Letter.behind(cluster: [Size], corpus: Corpus) -> Letter? {
  agreed_phrases = majority(cluster, member => corpus.phrases[member])
  agreed_paragraphs = majority(cluster, member => with_repeats(unquoted(corpus.responses[member])))
  typical = try cluster.max_by(
    member => (
      Set.of(corpus.phrases[member]).count(phrase => agreed_phrases.has(phrase)),
      with_repeats(unquoted(corpus.responses[member]))
        .count(numbered => agreed_paragraphs.has(numbered)),
      -corpus.phrases[member].size,
    )
  )

  paragraphs = with_repeats(unquoted(corpus.responses[typical]))
  is_surplus = surplus_words(paragraphs, agreed_paragraphs)
  var phrases = List<Phrase?>()
  for at, phrase in corpus.phrases[typical] {
    is_kept = agreed_phrases.has(phrase) and not is_surplus[at..at + phrase_words].has(true)
    phrases.push(if is_kept { phrase } else { none })
  }

  stretch_of_word = stretches(phrases.map(slot => slot is not none))
  runs = stretch_of_word.chunks_by(stretch => stretch)
  if not runs.any(run => run[0] is not none and run.size >= min_letter_words) { return none }

  var outline = List<Text>(), start = 0
  for (paragraph, repeats) in paragraphs {
    end = start + paragraph.words().count()
    is_agreed = agreed_paragraphs.has((paragraph, repeats))
    outline.push(
      if is_agreed { paragraph } else { blanked(paragraph, stretch_of_word[start..end]) }
    )
    start = end
  }

  // A lone paragraph among people's own is likelier to be a question that they're all answering,
  // or their employer's disclaimer.
  letter = Letter { paragraphs: outline.filter(paragraph => paragraph != blank), phrases }
  lengths: List<Int> = cluster.map(member => corpus.phrases[member].size + phrase_words - 1)
  if has_run(outline) or stands_alone(letter.word_count(), lengths) { letter } else { none }
}
