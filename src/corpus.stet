// The responses as phrases, which are runs of a few words. A copied paragraph keeps most of its
// phrases when someone edits it or moves its breaks, so they find copies that whole paragraphs
// miss.
import ./prose
import ./response { Writing }

pub const phrase_words = 4

// Two phrases have the same number only if they have exactly the same words.
pub type Phrase = Size

// How many different people have to send a text for it to be a form letter.
pub type MinSenders = Int where it >= 2

pub type Corpus {
  pub readonly responses: [Writing],
  // For each response, the phrase that starts at each word of its `unquoted` paragraphs.
  pub readonly phrases: List<List<Phrase>>,
  pub readonly phrase_count: Size,
}

// People who quote the same invitation, or a letter that they dispute, aren't a campaign.
pub fn unquoted(response: Writing) -> List<Text> {
  response.paragraphs.filter(paragraph => not prose.is_quoted(paragraph))
}

pub fn Corpus.new(responses: [Writing]) -> Corpus {
  var word_numbers = Map<Text, u32>(), phrase_numbers = Map<[u32; phrase_words], Phrase>()
  var phrases = List<List<Phrase>>()
  for response in responses {
    paragraphs = unquoted(response)
    var words = List<u32>(), found = List<Phrase>()
    for word in prose.words(paragraphs) {
      words.push(word_numbers.get_or_insert(word, u32(word_numbers.size)))
      if words is [.., a, b, c, d] {
        found.push(phrase_numbers.get_or_insert([a, b, c, d], phrase_numbers.size))
      }
    }

    phrases.push(found)
  }

  Corpus { responses, phrases, phrase_count: phrase_numbers.size }
}

// Returns how many different people used each phrase.
pub fn Corpus.sender_counts(self) -> List<Int> {
  var counts = List.filled(@phrase_count, 0)
  everyone = List.filled_by(@responses.size, at => at)
  for _, sent in everyone.group_by(at => @responses[at].sender) {
    var used = Set<Phrase>()
    for at in sent { used.extend(@phrases[at]) }
    for phrase in used { counts[phrase] += 1 }
  }

  counts
}
