import ./samples { answered_by, birds, marsh, plain, writings }

// Returns the question of each paragraph, given each response's sender and answers.
fn voted(letter: [Text], sent: [(Text, List<(Question, Text)>)]) -> List<Question> {
  responses = sent.map(((name, answers)) => answered_by(name, answers))
  placed(plain(letter), writings(responses)).map(paragraph => paragraph.question)
}

type Few = Int where 0 <= it <= 3

test "a paragraph goes where most senders put it, and a tie to none or else the lowest" (
  votes: List<(Few, Few)>,
) {
  tally = List.filled_by(4, question => Set.of(votes.filter(vote => vote.1 == question)).size)
  winner = tally.find_where(count => count == tally.max()) else panic("there's a most")
  expect voted([marsh], votes.map(((sender, question)) => ("{sender}", [(question, marsh)])))
    == [winner]
}

test "someone's closest edit has their vote, and what they quote has none" {
  filled: List<(Question, Text)> = [(1, "Yours, Ann, and all of us"), (3, "Yours, truly, Ann")]
  expect voted(["Yours, truly, ___"], [("ann", filled)]) == [3]
  expect voted([marsh], [("ann", [(1, "> {marsh}"), (2, "{marsh} Really.")])]) == [2]
  expect voted([marsh], [("ann", [(1, birds)])]) == [no_question]
}

test "a paragraph that's there twice keeps its places, whatever order people answer in" {
  first: List<(Question, Text)> = [(1, "No."), (1, marsh)]
  second: List<(Question, Text)> = [(2, "No."), (2, birds)]
  sent = [("ann", second + first), ("bob", first + second), ("cy", second + first)]
  expect voted(["No.", marsh, "No.", birds], sent.map(((name, answers)) => ("{name}", answers)))
    == [1, 1, 2, 2]
}

test "a refrain may be under one question twice" {
  twice: List<(Question, Text)> = [(2, "No."), (2, marsh), (2, "No.")]
  apart: List<(Question, Text)> = [(1, "No."), (2, marsh), (2, "No.")]
  expect voted(["No.", marsh, "No."], [("ann", apart), ("bob", twice), ("cy", twice)]) == [2, 2, 2]
}
