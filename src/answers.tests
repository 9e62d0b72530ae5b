import ./samples { answered_by, filler, marsh, under, writings }

test "an answer is short if it has under ten words, not counting quoted ones or blanks" {
  answer = under([(1, filler("a", 4)), (1, filler("b", 6))])
  others =
    under([(0, filler("c", 9)), (0, "> {marsh}"), (1, "> Why?"), (2, "{filler("d", 9)} ___")])
  expect long_ones(answer[..1] + others + answer[1..]) == answer
}

// Returns the letter's answer to question 1, given each response's sender and answer.
fn voted(letter: [Text], sent: [(Text, List<Text>)]) -> List<Text> {
  responses = sent.map(((name, texts)) => answered_by(name, texts.map(text => (Question(1), text))))
  prose.texts(completed(under(letter.map(text => (Question(1), text))), writings(responses)))
}

test "a short or missing answer takes over half of the senders, who each count once" {
  letter: List<Text> = each([], ["Yes."])
  expect voted(letter, [("ann", ["No."]), ("bob", ["No.", marsh]), ("cy", ["Yes."])]) == ["No."]
  expect voted(letter, [("ann", ["No."]), ("ann", ["No."]), ("bob", ["no"])]).is_empty()
  expect voted(letter, [("ann", ["No."]), ("ann", []), ("bob", ["No."]), ("cy", [])]) == ["No."]
}

test "the vote on short answers leaves a letter's long answer as it is" {
  expect voted([marsh], [("ann", ["No."]), ("bob", ["No."])]) == [marsh]
}

test "quoted paragraphs and blanks aren't voted in, and a repeat needs its own majority" {
  twice: List<Text> = ["> Say why.", "No.", "___", "No."]
  expect voted([], [("ann", twice + ["No."]), ("bob", twice)]) == ["No.", "No."]
}

test "the paragraphs of a short answer are in the order that most senders gave them" {
  (usual, other): (List<Text>, List<Text>) =
    (["No.", "Never.", "Thanks."], ["Never.", "No.", "Thanks."])
  expect voted([], [("ann", other), ("ann", other), ("ann", other), ("bob", usual), ("cy", usual)])
    == usual
  expect voted([], [("ann", ["No."]), ("bob", ["Thanks."]), ("cy", ["No.", "Thanks."])])
    == ["No.", "Thanks."]
}
