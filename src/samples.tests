// Texts and helpers that several modules' tests share.
import ./byline { Sender }
import ./prose { Paragraph, Question }
import ./response { Response, Writing }

pub const marsh = "I oppose the new road because it would drain the last salt marsh on our coast."
pub const birds = "Thousands of wading birds winter there, and they have nowhere else to go."
pub const trains = "Please spend the money on trains and buses that everyone can afford."

pub const lorries =
  "Heavy lorries shake our houses all night long and endanger children walking to school."

pub const bypass = "Build the bypass without any more delay, as was promised twenty years ago."

pub fn sent_by(name: Str, text: Str) -> Response {
  Response {
    sender: Sender { address: name },
    author: name,
    paragraphs: plain(prose.paragraphs(text)),
  }
}

// Returns the texts as paragraphs that are under no question.
pub fn plain(texts: [Text]) -> List<Paragraph> { texts.map(text => Paragraph.of(text)) }

// Returns a response with each text under the question that's beside it.
pub fn answered_by(name: Str, answers: [(Question, Text)]) -> Response {
  Response { ..sent_by(name, ""), paragraphs: under(answers) }
}

pub fn under(answers: [(Question, Text)]) -> List<Paragraph> {
  answers.map(((question, text)) => Paragraph { ..Paragraph.of(text), question })
}

// Returns a response for each list of paragraphs, each from a different person.
pub fn from_everyone(texts: [List<Text>]) -> List<Response> {
  List.filled_by(texts.size, at => sent_by("sender{at}", texts[at].join("\n\n")))
}

pub fn writings(responses: [Response]) -> List<Writing> {
  responses.map(response => response.writing())
}

// Returns a paragraph that has no word in common with one on another topic.
pub fn filler(topic: Str, word_count: Size) -> Text {
  List.filled_by(word_count, at => "{topic}{at}").join(" ")
}
