import ./samples { birds, filler, from_everyone, marsh, trains, writings }

fn letter_text(texts: [List<Text>]) -> List<Text>? {
  responses = from_everyone(texts)
  letter =
    try Letter.behind(List.filled_by(texts.size, at => Size(at)), Corpus.new(writings(responses)))
  prose.texts(letter.paragraphs)
}

test "the letter is what most people sent" {
  expect letter_text([
    ["Dear Minister, {marsh} {birds}"],
    ["Dear Minister,", marsh.replace("oppose", "support"), birds, "Bob"],
    ["Dear Minister,", "I am a farmer.", marsh, birds, "Cat"],
    ["Dear Minister,", marsh, birds, "Dan"],
  ]) == ["Dear Minister,", marsh, birds]
}

test "what everyone fills in for themselves is a blank" {
  names: List<Text> = ["Ann", "Bob Roy", "Cat"]
  expect letter_text(names.map(name => ["Hello, my name is {name} and {marsh}\nYours,\n{name}"]))
    == ["Hello, my name is ___ and {marsh} Yours, ___"]
}

test "a word that the typical sender removed leaves a blank" {
  text = "{filler("a", 8)} not {filler("b", 20)}"
  expect letter_text([
    [text.replace("not ", "")],
    [text.replace("b8", "x")],
    [text.replace("b14", "y")],
  ]) == [text.replace("not", "___")]
}

test "a sign-off is in the letter, but stories that happen to start alike aren't" {
  names: List<Text> = ["Ann", "Bob", "Cat"]
  expect letter_text(names.map(name => [
    marsh,
    "I am {filler(name, 9)}",
    birds,
    "Yours truly, {name}",
  ])) == [marsh, birds, "Yours truly, ___"]
}

test "a stock phrase isn't a letter" {
  expect letter_text(List.filled(3, ["No thanks.", "Sent from my phone"])) is none
}

test "a letter needs ten words in a row" {
  expect letter_text(List.filled(3, [filler("a", 9)])) is none
  expect letter_text(List.filled(3, [filler("a", 10)])) == [filler("a", 10)]
}

test "each paragraph of a run needs seven words" {
  word_count = each(6, 7)
  texts: List<List<Text>> =
    ["a", "b", "c"].map(topic => [filler(topic, 90), marsh, filler("short", word_count)])
  expect (letter_text(texts) is not none) == (word_count == 7)
}

test "among long personal texts, it takes a run of paragraphs to make a letter" {
  topics: List<Text> = ["a", "b", "c"]
  expect letter_text(topics.map(topic => [filler(topic, 90), marsh])) is none
  expect letter_text(topics.map(topic => [marsh, filler(topic, 90), birds])) is none
  expect letter_text(topics.map(topic => [filler(topic, 90), marsh, birds])) == [marsh, birds]
}

test "one paragraph is a letter if some send it bare, though most add a long story" {
  texts: List<List<Text>> = List.filled_by(7, at => [marsh, filler("story{at}-", 90)])
  expect letter_text(texts + [[marsh], [marsh, "Ann"]]) == [marsh]
}

test "a word that one sender used is never in the letter" (edits: List<List<u8>>) {
  original = "{marsh} {birds} {trains}"
  var texts = List<List<Text>>()
  for sender, positions in edits + [[3], [30]] {
    var words: List<Text> = original.words().map(word => "{word}")
    for position in positions { words[Int(position) % words.size] = "own{sender}" }
    texts.push([words.join(" ")])
  }

  if letter_text(texts) is some(paragraphs) { expect not paragraphs.join(" ").contains("own") }
}

test "a sender who repeats the letter doesn't make it longer" {
  repeated: List<Text> = each([marsh, birds, marsh, birds], [marsh, birds, birds, birds])

  // In the second case nobody else has all of the letter, so this sender is the typical one.
  others: List<List<Text>> = each(
    [[marsh, birds], [marsh, birds]],
    [[marsh.replace("new", "ugly"), birds], [marsh, birds.replace("else", "safe")]],
  )
  letter = Letter.behind([0, 1, 2], Corpus.new(writings(from_everyone([repeated] + others))))
  expect letter.map(found => prose.texts(found.paragraphs)) == [marsh, birds]
  expect letter.map(found => found.word_count()) == "{marsh} {birds}".words().count()
}

test "a refrain that most people sent stays in the letter" {
  letter: List<Text> = [marsh, "Stop it.", birds, "Stop it."]
  expect letter_text([letter + ["Stop it."], letter, letter]) == letter
}

test "a sender's repeat stays out of the letter, even if it isn't a whole paragraph" {
  repeated: List<Text> = each(
    ["{marsh} {marsh}", birds],
    [marsh, birds, marsh.replace("last", "only"), "{birds} Ann"],
    ["As they say, they have nowhere else to go. Nor do I.", marsh, birds],
  )
  others: List<List<Text>> = [
    [marsh.replace("new", "ugly"), birds],
    [marsh, birds.replace("else", "safe")],
  ]
  text = letter_text([repeated] + others) else panic("it's a form letter")
  expect text.map(paragraph => copy paragraph.replace(blank, "").trim()) == [marsh, birds]
}

// Someone writes a phrase or more of the letter again, before one of its paragraphs or at its end.
data Repeat { start: u8, length: u8, place: u8, has_own_paragraph: Bool }

fn Repeat.first(self) -> Int { Int(@start) % 57 }
fn Repeat.word_count(self) -> Int { phrase_words + Int(@length) % 60 }

fn phrases_in(paragraph: Str) -> List<Text> {
  words = paragraph.words().list()
  List
    .filled_by(max(words.size - phrase_words + 1, 0), at => words[at..at + phrase_words].join(" "))
    .filter(phrase => not phrase.contains(blank))
}

test "whatever one sender repeats, the letter has each phrase once" (repeats: List<Repeat>) {
  letter = ["a", "b", "c"].map(topic => filler(topic, 20))
  words = prose.words(letter)
  var pieces: List<Text> = letter.map(paragraph => "{paragraph}\n\n") + [""]
  for repeat in repeats {
    again = words[repeat.first()..].first_items(repeat.word_count())
    ending = if repeat.has_own_paragraph { "\n\n" } else { " " }
    pieces[Int(repeat.place) % 4].insert(0, "own {again.join(" ")} own{ending}")
  }

  // The others each lose more phrases by their changes, so the one who repeats is the typical
  // sender.
  others = [("a10", "c6"), ("b10", "c13")].map(((first, second)) => {
    letter.map(paragraph => paragraph.replace(first, "x").replace(second, "y"))
  })

  text = letter_text([[pieces.join("")]] + others) else panic("it's a form letter")
  shown = prose.words(text)
  phrases = text.flat_map(paragraph => phrases_in(paragraph))
  expect Set.of(phrases).size == phrases.size
  expect not shown.has("own")

  // If the real copy is in pieces, a repeat that joins two of them has phrases that it lacks.
  is_in_pieces = repeats.any(repeat => repeat.place % 4 is 1 | 2)
  spans_a_break = repeats.any(repeat => repeat.first() % 20 + repeat.word_count() > 20)
  if not (is_in_pieces and spans_a_break) {
    expect shown.filter(word => word != blank).sorted() == words.sorted()
  }
}

test "a line that most people repeat stays in the letter, even where they all wrote more" {
  names: List<Text> = ["Ann", "Bob", "Cat"]
  expect letter_text(names.map(name => ["{marsh} {birds} {marsh} {name}"]))
    == ["{marsh} {birds} {marsh} ___"]
}
