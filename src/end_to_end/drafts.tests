// Draws consultations whose answers overlap, and are on both sides of ten words.
import random
import ../samples { filler }
import ./mailboxes { mail }

// There are few of these, so that drawn values overlap.
pub type Digit = Int where 0 <= it <= 3

// A message, with its paragraphs under no question, then those under question 1, and so on.
pub data Draft { sender: Int, id: Int, answers: List<List<Text>> }

pub fn Draft.written(self, order: [Int] = [1, 2, 3, 4]) -> Text {
  paragraphs = @answers[0] + order.flat_map(question => ["Q{question}."] + @answers[question])
  mail("person{@sender}", paragraphs, id: @id, subject: "{@id}")
}

// Returns some paragraphs that others may write too. Their lengths are on both sides of ten words.
pub fn stock_answer(edit rng: random.Rng) -> List<Text> {
  var answer = List<Text>()
  if rng.below(3) > 0 { answer.push(["Yes.", "No."][rng.below(2)]) }
  for _ in 0..rng.below(3) {
    answer.push(filler("stock{rng.below(4)}-", [4, 6, 9, 10, 14][rng.below(5)]))
  }

  answer
}

// Returns messages that each follow one of two patterns, more or less. Some people write twice.
pub fn drafts(edit rng: random.Rng) -> List<Draft> {
  patterns = List.filled_by(2, _ => List.filled_by(5, _ => stock_answer(edit rng)))
  List.filled_by(10, id => {
    var answers = patterns[rng.below(2)]
    for question, edit answer in answers {
      if rng.below(5) == 0 { answer = stock_answer(edit rng) }
      if rng.below(4) == 0 {
        answer.insert(rng.below(answer.size + 1), filler("own{id}-{question}-", 1 + rng.below(40)))
      }
    }

    Draft { sender: rng.below(7), id, answers }
  })
}

pub fn length_of(answer: [Text]) -> Int {
  answer.sum(text => text.words().filter(word => word != "___").size)
}
