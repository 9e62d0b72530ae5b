// Works out which question each paragraph of a letter is under, by a vote of its senders.
import ./changes
import ./letter { with_repeats }
import ./prose { Paragraph, Question, no_question }
import ./response { Sender, Writing }
import ./wording { without_blanks }

// Returns the questions that a response has the text under, in the order written. If it has it less
// often than the letter does, its closest edits count too. Nobody sends a blank word for word.
fn places_of(text: Text, letter: [Text], writing: Writing) -> List<Question> {
  sent = writing.paragraphs
  own = List.filled_by(sent.size, at => at).filter(at => not sent[at].is_quoted)
  var found = own.filter(at => sent[at].text == text)
  lacking = letter.count(other => other == text) - found.size
  if lacking > 0 {
    original = without_blanks(text.words().list())
    edits = own
      .filter(at => not letter.has(sent[at].text))
      .map(at => (at, sent[at].text.words().list()))
      .filter(((_, written)) => changes.resembles(original, written))
      .sorted_by(((_, written)) => (-changes.common_words(original, written), written.size))
    found += edits.first_items(lacking).map(((at, _)) => at)
  }

  found.sorted().map(at => sent[at].question)
}

// Returns the places that the most senders chose, lowest first. A second use of the text under one
// question is a place of its own.
fn elected(count: Size, ballots: [(Writing, List<Question>)]) -> List<Question> {
  var voters = Map<(Question, Int), Set<Sender>>()
  for (writing, places) in ballots {
    for place in with_repeats(places) { voters.get_or_insert(place, Set()).add(writing.sender) }
  }

  ranked = voters.map((place, senders) => (-senders.size, place)).sorted()
  var places = ranked.first_items(count).map(((_, place)) => place.0)
  places.grow_to(count, no_question)
  places.sorted()
}

// Returns a question for each time that the letter has the text.
fn questions_for(text: Text, letter: [Text], writings: [Writing]) -> List<Question> {
  ballots = writings.map(writing => (writing, places_of(text, letter, writing)))
  elected(letter.count(other => other == text), ballots)
}

// Takes the letter's paragraphs and the responses in its campaign. The letter was read from a
// response that went by question, so the first use of a text takes the lowest of its places.
pub fn placed(letter: [Text], writings: [Writing]) -> List<Paragraph> {
  claim prose.texts(result) == letter

  if writings.all(writing => writing.paragraphs.all(sent => sent.question == no_question)) {
    return letter.map(text => Paragraph { text })
  }

  var questions = Map<Text, List<Question>>()
  for text in Set.of(letter) { questions[text] = questions_for(text, letter, writings) }
  with_repeats(letter).map(((text, before)) => {
    places = questions.get(text) else panic("each text had a vote")
    Paragraph { text, question: places[before] }
  })
}
