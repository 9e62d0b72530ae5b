import random

import ./prose { Question }
import ./samples {
  answered_by, birds, bypass, filler, from_everyone, lorries, marsh, sent_by, trains, under,
}

fn copies(count: Size, take paragraphs: List<Text>) -> List<List<Text>> {
  List.filled(count, paragraphs)
}

// Returns each campaign's letter and its number of responses.
fn campaigns_in(texts: [List<Text>]) -> List<(List<Text>, Int)> {
  Grouping.of(from_everyone(texts), 3).campaigns
    .map(campaign => (prose.texts(campaign.letter), Int(campaign.responses.size)))
}

test "campaigns that share a greeting and a paragraph are told apart, largest first" {
  against: List<Text> = ["Dear Minister,", marsh, birds, trains]
  in_favor: List<Text> = ["Dear Minister,", lorries, bypass, trains]
  texts = copies(3, against) + copies(4, in_favor) + copies(1, ["Dear Minister,", trains])
  expect campaigns_in(texts) == [(in_favor, 4), (against, 3)]
}

test "it takes enough different senders to make a campaign" {
  responses = [sent_by("ann", marsh), sent_by("ann", marsh), sent_by("bob", marsh)]
  expect Grouping.of(responses, 3).individuals.size == 3
  expect Grouping.of(responses, 2).individuals.is_empty()
  expect campaigns_in([]).is_empty()
}

test "a short letter is found even if one of three senders changed a word" {
  var words = marsh.words().list()
  words[each(0..words.size)] = "changed"
  expect campaigns_in(copies(1, [words.join(" ")]) + copies(2, [marsh])) == [([marsh], 3)]
}

test "friends who change a letter in the same way stay in its campaign" {
  letter: List<Text> = [marsh, birds, trains]
  variants: List<List<Text>> = [
    [marsh, birds],
    letter + [filler("friends", 60)],
    [trains, birds, marsh],
  ]
  expect campaigns_in(copies(3, variants[each(0..3)]) + copies(5, letter)) == [(letter, 8)]
}

test "a long letter that includes a short one is a campaign of its own" {
  long: List<Text> = [marsh, filler("long", 90)]
  expect campaigns_in(copies(4, [marsh]) + copies(3, long)) == [([marsh], 4), (long, 3)]
  expect campaigns_in(copies(3, [marsh]) + copies(4, long)) == [(long, 4), ([marsh], 3)]
}

test "someone who pastes two letters goes with the longer one" {
  texts = copies(3, [marsh]) + copies(3, [lorries, bypass]) + copies(1, [marsh, lorries, bypass])
  expect campaigns_in(texts) == [([lorries, bypass], 4), ([marsh], 3)]
}

test "a disclaimer doesn't make a campaign of people's own letters" {
  expect campaigns_in(List.filled_by(5, at => [filler("own{at}-", 40), filler("legal", 30)]))
    .is_empty()
}

test "a response has to have over half of a letter to join it" {
  letter: List<Text> = [filler("a", 20)]
  (word_count, members) = each((10, 3), (11, 4))
  expect campaigns_in(copies(3, letter) + copies(1, [filler("a", word_count)]))
    == [(letter, members)]
}

test "a shortened letter is a campaign of its own if it keeps no more than half" {
  letter: List<Text> = [filler("a", 40)]
  half: List<Text> = [filler("a", 20)]
  expect campaigns_in(copies(5, letter) + copies(3, [filler("a", 21)])) == [(letter, 8)]
  expect campaigns_in(copies(5, letter) + copies(3, half)) == [(letter, 5), (half, 3)]
}

test "an extended letter is a campaign of its own if it keeps under three quarters" {
  letter: List<Text> = [filler("a", 40)]
  rewritten: List<Text> = [filler("a", 29), filler("b", 40)]
  expect campaigns_in(copies(5, letter) + copies(3, [filler("a", 30), filler("b", 40)]))
    == [(letter, 8)]
  expect campaigns_in(copies(5, letter) + copies(3, rewritten)) == [(letter, 5), (rewritten, 3)]
}

test "a letter is withdrawn if too many of its senders match another better" {
  (a, b, c) = (filler("a", 12), filler("b", 12), filler("c", 12))
  grouping = Grouping.of(from_everyone([[a, c], [a, c], [a, b, c], [b, c]]), 2)
  expect grouping.campaigns.map(campaign => prose.texts(campaign.letter)) == [[a, c]]
  expect grouping.individuals.map(response => prose.texts(response.paragraphs)) == [[b, c]]
}

test "every campaign has enough senders, and a letter of its own" (seed: u64) {
  var rng = random.new(seed)
  min_senders = 2 + rng.below(2)
  responses = List.filled_by(12, _ => {
    topics = ["a", "b", "c", "d", "e"].filter(_ => rng.below(5) < 3)
    sent_by("sender{rng.below(9)}", topics.map(topic => filler(topic, 12)).join("\n\n"))
  })

  campaigns = Grouping.of(responses, min_senders).campaigns
  expect campaigns.all(campaign => senders(campaign.responses).size >= min_senders)
  expect Set.of(campaigns.map(campaign => campaign.letter)).size == campaigns.size
}

test "each letter's questions are chosen by its own senders" {
  responses = List.filled_by(7, at => {
    question = if at < 3 { 2 } else { 1 }
    text = if at < 3 { marsh } else { lorries }
    answered_by("sender{at}", [(0, "Dear Minister,"), (question, text), (question, "No.")])
  })

  letters =
    Grouping.of(responses, 3, has_questions: true).campaigns.map(campaign => campaign.letter)
  expect letters == [responses[3].paragraphs, responses[0].paragraphs]
}

// Returns a copy of one of a few messages. Copies may differ in any part but the address and ID.
fn random_copy(edit rng: random.Rng) -> Response {
  name = ["Ann", "ANN", "Bob", "Cy"][rng.below(4)]
  reply_to = ["", "", "", "list@m.org", "info@c.org"][rng.below(5)]
  var text = "From: {name} <{rng.below(4)}@c.org>\nReply-To: {reply_to}\nMessage-ID: <1@c.org>\n"
  text.add("Date: {1 + rng.below(3)} Jan 2027 10:00 Z\nSubject: {rng.below(2)}")
  for topic in ["a", "b", "c", "d", "e"] {
    if rng.below(3) > 0 { text.add("\n\n{filler(topic, 6)}") }
  }

  Response.decode(text, "box")
}

// Returns the senders, responses and responses with warnings in each part of the table.
fn counts(copies_read: [Response]) -> List<(Int, Int, Int)> {
  grouping = Grouping.of(inbox.collect(copies_read), 3)
  parts = grouping.campaigns.map(campaign => campaign.responses) + [grouping.individuals]
  parts.map(
    part => (senders(part).size, part.size, part.count(sent => not sent.warnings.is_empty()))
  )
}

test "the order in which the copies are read never changes a count" (seed: u64) {
  var rng = random.new(seed)
  var run = List.filled_by(20, _ => random_copy(edit rng))
  expected = counts(run)
  rng.shuffle(edit run)
  expect counts(run) == expected
}

// Returns the letters that these senders' answers make.
fn letters_in(sent: [List<(Question, Text)>]) -> List<List<Paragraph>> {
  responses = List.filled_by(sent.size, at => answered_by("sender{at}", sent[at]))
  Grouping.of(responses, 3, has_questions: true).campaigns.map(campaign => campaign.letter)
}

test "a long answer keeps its No, though everyone says No elsewhere too, with a comment" {
  sent: List<List<(Question, Text)>> =
    ["a", "b", "c"].map(topic => [(1, "No."), (1, filler(topic, 10)), (2, "No."), (2, marsh)])
  expect letters_in(sent) == [under([(1, "No."), (2, "No."), (2, marsh)])]
}

// Returns two short answers that others give too, each with a comment that makes it long.
fn commented(topic: Str) -> List<(Question, Text)> {
  [(1, filler(topic, 4)), (1, filler("x", 8)), (2, filler("y", 8)), (2, filler("{topic}-", 4))]
}

test "short answers aren't a letter because its most typical sender ran them together" {
  together: List<(Question, Text)> = [(1, filler("x", 8)), (1, filler("y", 8))]
  expect letters_in(["a", "b", "c"].map(topic => commented(topic)) + [together]).is_empty()
}

test "short answers that one sender ran together don't count for or against joining a letter" {
  real: List<(Question, Text)> = [(3, filler("real", 7)), (3, filler("more", 7))]
  together: List<(Question, Text)> = [(1, filler("x", 8)), (1, filler("y", 8))]
  sent =
    ["a", "b", "c"].map(topic => commented(topic) + real) + [together + real, real, commented("d")]
  responses = List.filled_by(sent.size, at => answered_by("sender{at}", sent[at]))
  grouping = Grouping.of(responses, 3, has_questions: true)
  expect grouping.campaigns.map(campaign => campaign.responses) == [responses[..5]]
}
