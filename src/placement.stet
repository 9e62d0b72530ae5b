// Works out which question each paragraph of a letter is under, by a vote of its senders.
import ./answers
import ./blanks { without_blanks }
import ./changes
import ./prose { Paragraph, Question, no_question }
import ./response { Writing }
import ./votes { with_repeats }

// Returns the questions that a response has the text under, in the order written. If it has it less
// often than the letter does, its closest edits count too. Nobody sends a blank word for word.
fn places_of(text: Text, letter: [Text], writing: Writing) -> List<Question> {
  sent = writing.paragraphs
  own = List.filled_by(sent.size, at => at).filter(at => not sent[at].is_quoted)
  var found = own.filter(at => sent[at].text == text)
  lacking = letter.count(other => other == text) - found.size
  if lacking > 0 {
    original = without_blanks(text)
    edits = own
      .filter(at => not letter.has(sent[at].text))
      .map(at => (at, sent[at].text.words().list()))
      .filter(((_, written)) => changes.resembles(original, written))
      .sorted_by(((_, written)) => (-changes.common_words(original, written), written.size))
    found += edits.first_items(lacking).map(((at, _)) => at)
  }

  found.sorted().map(at => sent[at].question)
}

// Returns a question for each time that the letter has the text, lowest first. A second use of the
// text under one question is a place of its own.
fn questions_for(text: Text, letter: [Paragraph], writings: [Writing]) -> List<Question> {
  texts = prose.texts(letter)
  tally = votes.tally(writings, writing => with_repeats(places_of(text, texts, writing)))

  // A "No." that most people put in one of the letter's answers stays there. As many may have said
  // it to another question, with a comment of their own, but that's a short answer of the letter.
  is_brief = answers.is_short_alone(text)
  held = with_repeats(letter.filter(other => other.text == text).map(other => other.question))
  ranked = tally.voters.map((place, senders) => {
    is_confirmed = is_brief and held.has(place) and tally.is_majority(senders)
    (not is_confirmed, -senders.size, place.0)
  })

  var places = ranked.sorted().first_items(held.size).map(((_, _, question)) => question)
  places.grow_to(held.size, no_question)
  places.sorted()
}

// Takes the letter's paragraphs and the responses in its campaign. The letter was read from a
// response that went by question, so the first use of a text takes the lowest of its places.
pub fn placed(letter: [Paragraph], writings: [Writing]) -> List<Paragraph> {
  claim prose.texts(result) == prose.texts(letter)

  texts = prose.texts(letter)
  if writings.all(writing => writing.paragraphs.all(sent => sent.question == no_question)) {
    return texts.map(text => Paragraph { text })
  }

  var questions = Map<Text, List<Question>>()
  for text in Set.of(texts) { questions[text] = questions_for(text, letter, writings) }
  with_repeats(texts).map(((text, before)) => {
    places = questions.get(text) else panic("each text had a vote")
    Paragraph { text, question: places[before] }
  })
}
