// The responses as phrases, which are runs of a few words. A copied paragraph keeps most of its
// phrases when someone edits it or moves its breaks, so they find copies that whole paragraphs
// miss.
import ./prose
import ./response { Writing }

pub const phrase_words = 4

// Two phrases have the same number only if they have exactly the same words.
pub type Phrase = Size

// How many different people have to send a text for it to be a form letter.
pub type MinSenders = Int where it >= 2

pub type Corpus {
  pub readonly writings: [Writing],
  // For each response, the phrase that starts at each word of its `unquoted` paragraphs.
  pub readonly phrases: List<List<Phrase>>,
  pub readonly phrase_count: Size,
}
  claim @phrases.size == @writings.size
  claim every at, used in @phrases {
    used.size == max(words_of(@writings[at]).size - (phrase_words - 1), 0)
  }

  // Phrases with the same number have the same words.
  claim every a, ours in @phrases {
    every b, theirs in @phrases {
      every i, phrase in ours {
        every j, other in theirs {
          if phrase == other {
            words_of(@writings[a])[i..i + phrase_words]
              == words_of(@writings[b])[j..j + phrase_words]
          }
        }
      }
    }
  }

// People who quote the same invitation, or a letter that they dispute, aren't a campaign.
pub fn unquoted(writing: Writing) -> List<Text> {
  writing.paragraphs.filter(paragraph => not paragraph.is_quoted).map(paragraph => paragraph.text)
}

pub spec fn words_of(writing: Writing) -> List<List<u8>> {
  writing.paragraphs
    .filter(paragraph => not paragraph.is_quoted)
    .map(paragraph => paragraph.text)
    .flat_map(paragraph => paragraph.word_list())
}

// Gives each word and phrase a number. `words` and `spellings` say what each number stands for.
type Phrasebook {
  word_numbers: Map<Text, u32> = Map(),
  phrase_numbers: Map<[u32; phrase_words], Phrase> = Map(),
  words: ProofOnly<List<List<u8>>> = proof_only([]),
  spellings: ProofOnly<List<List<List<u8>>>> = proof_only([]),
}
  claim @words.size == @word_numbers.size and @spellings.size == @phrase_numbers.size
  claim every word, number in @word_numbers { @words.get(number) == word.bytes }
  claim every key, number in @phrase_numbers {
    (every word in key { word < @words.size })
      and @spellings.get(number) == [@words[key[0]], @words[key[1]], @words[key[2]], @words[key[3]]]
  }

fn Phrasebook.word_number(edit self, word: Str) -> u32 {
  claim @words.get(result) == word.bytes
  claim (old @words).is_prefix_of(@words) and @spellings == old @spellings

  number = @word_numbers.get_or_insert(word, u32(@word_numbers.size))
  @words = proof_only(if number == @words.size { @words + [word.bytes] } else { @words })
  number
}

fn Phrasebook.phrase_number(edit self, key: [u32; phrase_words]) -> Phrase {
  proved require every word in key { word < @words.size }
  claim @spellings.get(result) == [@words[key[0]], @words[key[1]], @words[key[2]], @words[key[3]]]
  claim (old @spellings).is_prefix_of(@spellings) and @words == old @words

  number = @phrase_numbers.get_or_insert(key, @phrase_numbers.size)
  @spellings = proof_only(
    if number == @spellings.size {
      @spellings + [[@words[key[0]], @words[key[1]], @words[key[2]], @words[key[3]]]]
    } else {
      @spellings
    }
  )
  number
}

spec fn spells(spellings: [List<List<u8>>], phrases: [Phrase], words: [[u8]]) -> Bool {
  phrases.size == max(words.size - (phrase_words - 1), 0)
    and every at, phrase in phrases { spellings.get(phrase) == words[at..at + phrase_words] }
}

fn Phrasebook.phrases_in(edit self, words: [Str]) -> List<Phrase> {
  claim spells(@spellings, result, words)
  claim (old @spellings).is_prefix_of(@spellings)

  var numbers = List<u32>(), found = List<Phrase>()
  for at, word in words {
    invariant numbers.size == at
      and every i, number in numbers { @words.get(number) == words[i].bytes }

    numbers.push(@word_number(word))
    if numbers is [.., a, b, c, d] { found.push(@phrase_number([a, b, c, d])) }
  }

  found
}

pub fn Corpus.new(writings: [Writing]) -> Corpus {
  claim result.writings == writings

  var book = Phrasebook {}, phrases = List<List<Phrase>>()
  for at, writing in writings {
    invariant phrases.size == at
      and every done, used in phrases { spells(book.spellings, used, words_of(writings[done])) }

    phrases.push(book.phrases_in(prose.words(unquoted(writing))))
  }

  Corpus { writings, phrases, phrase_count: book.phrase_numbers.size }
}

// Returns how many different people used each phrase.
pub fn Corpus.sender_counts(self) -> List<Int> {
  var counts = List.filled(@phrase_count, 0)
  everyone = List.filled_by(@writings.size, at => at)
  for _, sent in everyone.group_by(at => @writings[at].sender) {
    var used = Set<Phrase>()
    for at in sent { used.extend(@phrases[at]) }
    for phrase in used { counts[phrase] += 1 }
  }

  counts
}
