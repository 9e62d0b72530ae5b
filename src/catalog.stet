// The form letters that were discovered, and which of them a response is a copy of.
import ./clusters
import ./corpus { Corpus, MinSenders, Phrase, phrase_words }
import ./letter { Letter, has_only_shared_wording, min_letter_words }

pub type Catalog {
  pub readonly letters: List<Letter> = [],
  word_counts: List<Int> = [],                    // for each letter
  letters_with: Map<Phrase, List<Size>> = Map(),  // a letter's number each time it has the phrase
}

// Returns how many of a letter's words the phrases cover, for every letter where that's over half.
fn Catalog.mostly_covered(self, phrases: Set<Phrase>) -> List<(Size, Int)> {
  claim if phrases.is_empty() { result.is_empty() }
  claim every found in result { found.0 < @letters.size }

  var hits = Map<Size, Int>()
  for phrase in phrases {
    numbers = @letters_with.get(phrase) else continue
    for number in numbers { hits.increment(number) }
  }

  var found = List<(Size, Int)>()
  for number, hit_count in hits {
    // This quick test passes over the many letters that share just a stock phrase.
    if 2 * phrase_words * hit_count <= @word_counts[number] { continue }
    covered = @letters[number].words_in(phrase => phrases.has(phrase))
    if 2 * covered > @word_counts[number] { found.push((number, covered)) }
  }

  found
}

// Whether the letter just shortens, combines or extends known ones. Friends who make the same
// change to a letter are still in its campaign, and the change is still theirs.
fn Catalog.has_original_of(self, letter: Letter) -> Bool {
  word_count = letter.word_count()
  new_words = word_count - letter.words_in(phrase => @letters_with.has(phrase))
  @mostly_covered(letter.phrase_set()).any(((number, covered)) => {
    is_extension = 4 * covered >= 3 * @word_counts[number] and 4 * covered >= word_count
    is_extension or new_words < min_letter_words
  })
}

fn Catalog.add(edit self, take letter: Letter) {
  for slot in letter.phrases {
    if slot is some(phrase) { @letters_with.get_or_insert(phrase, []).push(@letters.size) }
  }

  @word_counts.push(letter.word_count())
  @letters.push(letter)
}

// Returns the letter behind each cluster that has one, most popular first.
pub fn candidates(corpus: Corpus, min_senders: MinSenders) -> List<Letter> {
  claim every found in result {
    every paragraph in found.paragraphs { has_only_shared_wording(paragraph.text, corpus.writings) }
  }

  var letters = List<Letter>()
  for cluster in clusters.find(corpus, min_senders) {
    if Letter.behind(cluster, corpus) is some(letter) { letters.push(letter) }
  }

  letters
}

// Leaves out each letter that's a version of earlier ones.
pub fn Catalog.of(letters: [Letter]) -> Catalog {
  claim every found in result.letters { letters.has(found) }

  var catalog = Catalog {}
  for letter in letters {
    if not catalog.has_original_of(letter) { catalog.add(letter) }
  }

  catalog
}

// Returns the letters that a text has more than half of, best match first. Each word of a letter
// counts for it if the text has it, and against it if not.
pub fn Catalog.matches(self, phrases: [Phrase]) -> List<Size> {
  claim if phrases.is_empty() { result.is_empty() }
  claim every number in result { number < @letters.size }

  @mostly_covered(Set.of(phrases))
    .sorted_by(((number, covered)) => (@word_counts[number] - 2 * covered, number))
    .map(((number, _)) => number)
}
