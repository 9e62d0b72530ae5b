// Counts who answered each question.
import ./byline { Sender }
import ./inbox
import ./prose { Question }
import ./response { Response, Writing }

pub data Turnout { wording: Text, senders: Int, responses: Int }

fn has_answer(writing: Writing, question: Question) -> Bool {
  writing.paragraphs.any(paragraph => paragraph.question == question and not paragraph.is_quoted)
}

// Returns the sender of each response that has unquoted words under the question.
fn answerers(writings: [Writing], question: Question) -> List<Sender> {
  writings.filter(writing => has_answer(writing, question)).map(writing => writing.sender)
}

fn counted(wordings: [Text], writings: [Writing]) -> List<Turnout> {
  claim result.size == wordings.size
  claim every at, turnout in result {
    turnout.wording == wordings[at]
      and turnout.senders == Set.of(answerers(writings, at + 1)).size
      and turnout.responses == writings.count(writing => has_answer(writing, at + 1))
  }

  List.filled_by(wordings.size, at => {
    senders = answerers(writings, at + 1)
    Turnout { wording: wordings[at], senders: Set.of(senders).size, responses: senders.size }
  })
}

// Returns the counts for question 1, question 2 and so on.
pub fn count(wordings: [Text], responses: [Response]) -> List<Turnout> {
  if wordings.is_empty() { return [] }
  counted(wordings, responses.map(response => response.writing()))
}

pub proof fn order_never_changes_a_turnout(
  first: List<Response>,
  second: List<Response>,
  wordings: [Text],
) {
  require is_permutation(first, second)
  claim if inbox.collect(first) returns a
      and inbox.collect(second) returns b
      and count(wordings, a) returns ours
      and count(wordings, b) returns theirs {
    ours == theirs
  }

  inbox.collecting_ignores_order(first, second)
}
