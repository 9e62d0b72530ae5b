// Sorts the responses into campaigns and individual responses.
import ./answers { has_two_senders, is_agreed, is_short }
import ./catalog { Catalog, candidates }
import ./corpus { Corpus, MinSenders }
import ./inbox
import ./letter { has_only_shared_wording }
import ./placement
import ./prose { Paragraph }
import ./response { Response, Sender, Writing, senders }

pub data Campaign { letter: List<Paragraph>, responses: List<Response> = [] }
pub data Grouping { campaigns: List<Campaign>, individuals: List<Response> = [] }

// Whether each letter that's chosen at all is chosen by two different people.
spec fn has_no_lone_sender(choices: [Size?], writings: [Writing]) -> Bool {
  every at, choice in choices {
    choice is none or any other, same in choices {
      same == choice and writings.get(other)?.sender != writings.get(at)?.sender
    }
  }
}

spec fn is_first_for_two(number: Int, matches: [List<Size>], writings: [Writing]) -> Bool {
  any a, ours in matches {
    any b, theirs in matches {
      ours.first() == number
        and theirs.first() == number
        and writings.get(a)?.sender != writings.get(b)?.sender
    }
  }
}

// Returns the letter that each response is a copy of, if any. A letter that's left with too few
// senders is withdrawn, and they go to their next best match.
fn choose_letters(corpus: Corpus, catalog: Catalog, min_senders: MinSenders) -> List<Size?> {
  claim result.size == corpus.responses.size
  claim every at, choice in result { choice is none or not corpus.phrases[at].is_empty() }
  claim has_no_lone_sender(result, corpus.responses)

  var matches = corpus.phrases.map(phrases => catalog.matches(phrases))
  for number in reverse 0..catalog.letters.size {
    invariant matches.size == corpus.responses.size
    invariant every at, ranked in matches { ranked.is_empty() or not corpus.phrases[at].is_empty() }
    invariant every ranked in matches {
      every other in ranked {
        other < number or is_first_for_two(other, matches, corpus.responses)
      }
    }

    var chosen_by = Set<Sender>()
    for at, ranked in matches {
      invariant every sender in chosen_by {
        any other, theirs in matches {
          theirs.first() == number and corpus.responses[other].sender == sender
        }
      }

      if ranked.first() == number { chosen_by.add(corpus.responses[at].sender) }
    }

    prove if chosen_by.size >= 2 {
      chosen_by.keys()[0] != chosen_by.keys()[1]
        and is_first_for_two(number, matches, corpus.responses)
    }

    if chosen_by.size >= min_senders { continue }
    spec before = matches
    for edit ranked in matches { ranked.retain(other => other != number) }
    prove every at, ranked in matches { ranked == before[at].filter(other => other != number) }
    prove every at, ranked in before {
      if ranked.first() is some(best) and best != number { matches[at].first() == best }
    }

    prove every other: Int {
      if other != number and is_first_for_two(other, before, corpus.responses) {
        is_first_for_two(other, matches, corpus.responses)
      }
    }
  }

  matches.map(ranked => ranked.first())
}

// The letters' texts, and the number of the one that each response goes under, if any.
data Plan { letters: List<List<Paragraph>>, choices: List<Size?> }

spec fn is_shared_text(text: [Paragraph], writings: [Writing]) -> Bool {
  every paragraph in text { has_only_shared_wording(paragraph.text, writings) }
}

fn Plan.without_questions(writings: [Writing], min_senders: MinSenders) -> Plan {
  claim every text in result.letters { is_shared_text(text, writings) }

  corpus = Corpus.new(writings)
  catalog = Catalog.of(candidates(corpus, min_senders))
  letters = catalog.letters.map(letter => letter.paragraphs)
  Plan { letters, choices: choose_letters(corpus, catalog, min_senders) }
}

spec fn chose(choices: [Size?], at: Int, number: Int) -> Bool {
  choices.get(at) is some(some(chosen)) and chosen == number
}

// Returns those of the first `count` responses that chose this letter.
spec fn choosers(number: Int, choices: [Size?], writings: [Writing], count: Int) -> List<Writing> {
  claim every member: Writing {
    result.has(member)
      == any at in 0..count { chose(choices, at, number) and writings.get(at) == member }
  }

  if count <= 0 { return [] }
  before = choosers(number, choices, writings, count - 1)
  if chose(choices, count - 1, number) and writings.get(count - 1) is some(last) {
    before + [last]
  } else {
    before
  }
}

proof fn choosers_are_two(number: Int, choices: [Size?], writings: [Writing]) {
  require choices.size == writings.size, has_no_lone_sender(choices, writings)

  spec members = choosers(number, choices, writings, writings.size)
  claim members.is_empty() or has_two_senders(members)
  claim every member in members { writings.has(member) }

  prove every at, choice in choices {
    if choice == number { members.has(writings[at]) }
  }
}

// Returns the responses that chose each of the letters.
fn members_of(letter_count: Size, choices: [Size?], writings: [Writing]) -> List<List<Writing>> {
  require choices.size == writings.size
  claim result.size == letter_count and every number, found in result {
    found == choosers(number, choices, writings, writings.size)
  }

  var members = List.filled(letter_count, List<Writing>())
  for at, choice in choices {
    if choice is some(number) { members[number].push(writings[at]) }
  }

  members
}

// Takes responses that have no short answers, and returns letters that have none either.
fn Plan.of_long_answers(writings: [Writing], min_senders: MinSenders) -> Plan {
  claim every text in result.letters { is_shared_text(text, writings) }
  claim every text in result.letters {
    every paragraph in text { not is_short(text, paragraph.question) }
  }

  claim result.choices.size == writings.size and has_no_lone_sender(result.choices, writings)
  claim every at, choice in result.choices {
    choice is none or not writings[at].paragraphs.is_empty()
  }

  corpus = Corpus.new(writings)
  var letters = candidates(corpus, min_senders)
    .filter_map(letter => letter.without_short_answers(letter.paragraphs))

  // A letter's senders may vote its paragraphs apart, into short answers. Those then go too, and
  // everyone chooses again.
  loop {
    invariant every letter in letters { is_shared_text(letter.paragraphs, writings) }

    catalog = Catalog.of(letters)
    choices = choose_letters(corpus, catalog, min_senders)
    members = members_of(catalog.letters.size, choices, writings)
    placed = List.filled_by(
      members.size,
      number => placement.placed(catalog.letters[number].paragraphs, members[number]),
    )
    if placed.all(answers.are_all_long) { return Plan { letters: placed, choices } }

    letters.clear()
    for number, letter in catalog.letters {
      if answers.are_all_long(placed[number]) {
        letters.push(letter)
      } else if letter.without_short_answers(placed[number]) is some(rest) {
        letters.push(rest)
      }
    }
  }
}

// Whether two people wrote all of the paragraph's wording, as `has_only_shared_wording` means it.
// With questions, that may be in their long answers, read one after another by question.
spec fn is_shared(paragraph: Paragraph, writings: [Writing], has_questions: Bool) -> Bool {
  has_only_shared_wording(paragraph.text, writings)
    or (has_questions and any searched: List<Writing> {
      are_long_answers_of(searched, writings) and has_only_shared_wording(paragraph.text, searched)
    })
}

spec fn are_long_answers_of(searched: [Writing], writings: [Writing]) -> Bool {
  every long in searched {
    any whole in writings {
      long.sender == whole.sender and long.paragraphs == answers.long_ones(whole.paragraphs)
    }
  }
}

spec fn has_agreed_short_answers(letter: [Paragraph], members: [Writing]) -> Bool {
  every paragraph in letter {
    if is_short(letter, paragraph.question) { is_agreed(paragraph, members) }
  }
}

spec fn has_long_answer(writing: Writing) -> Bool {
  any paragraph in writing.paragraphs { not is_short(writing.paragraphs, paragraph.question) }
}

spec fn is_by_question(letter: [Paragraph]) -> Bool {
  letter.sorted((a, b) => a.question < b.question)
}

spec fn keeps_short_answers_apart(plan: Plan, writings: [Writing]) -> Bool {
  plan.choices.size == writings.size
    and (every at, choice in plan.choices { choice is none or has_long_answer(writings[at]) })
    and every number, letter in plan.letters {
      is_by_question(letter)
        and has_agreed_short_answers(
          letter,
          choosers(number, plan.choices, writings, writings.size),
        )
    }
}

fn Plan.with_questions(writings: [Writing], min_senders: MinSenders) -> Plan {
  claim every text in result.letters {
    every paragraph in text { is_shared(paragraph, writings, true) }
  }

  claim keeps_short_answers_apart(result, writings)

  long = writings.map(writing => answers.long_ones(writing.paragraphs))

  // The search settles ties by the order of the responses, so short answers mustn't affect that.
  var order = List.filled_by(writings.size, at => at)
  order.sort_by(at => (writings[at].date, writings[at].author, long[at][..], writings[at].sender))
  searched = order.map(at => Writing { ..writings[at], paragraphs: long[at] })
  prove are_long_answers_of(searched, writings)
  prove order.all_distinct(at => at)
  prove every at in 0..writings.size { order.has(at) }
  found = Plan.of_long_answers(searched, min_senders)
  var choices = List<Size?>.filled(writings.size, none)
  for rank, at in order {
    invariant choices.size == writings.size
      and every done in 0..rank { choices[order[done]] == found.choices[done] }

    choices[at] = found.choices[rank]
  }

  prove has_no_lone_sender(choices, writings)
  prove every at, choice in choices { choice is none or has_long_answer(writings[at]) }
  members = members_of(found.letters.size, choices, writings)
  letters = List.filled_by(
    members.size,
    number => answers.completed(found.letters[number], members[number]),
  )
  prove every number, chosen_by in members {
    every paragraph in letters[number] {
      if is_agreed(paragraph, chosen_by) { has_only_shared_wording(paragraph.text, writings) }
    }
  } by {
    choosers_are_two(number, choices, writings)
    answers.what_is_agreed_is_shared(paragraph, chosen_by, writings)
  }

  Plan { letters, choices }
}

fn Plan.of(writings: [Writing], min_senders: MinSenders, has_questions: Bool) -> Plan {
  claim every text in result.letters {
    every paragraph in text { is_shared(paragraph, writings, has_questions) }
  }

  claim if has_questions { keeps_short_answers_apart(result, writings) }

  if has_questions {
    Plan.with_questions(writings, min_senders)
  } else {
    Plan.without_questions(writings, min_senders)
  }
}

spec fn times_from(responses: [Response], sender: Sender) -> Int {
  responses.count(response => response.sender == sender)
}

// How many of the sender's responses are listed under this letter, or with none as individual ones.
spec fn tally(grouping: Grouping, letter: List<Paragraph>?, sender: Sender) -> Int {
  if letter is none { return times_from(grouping.individuals, sender) }
  grouping.campaigns.sum(campaign => if campaign.letter == letter {
    times_from(campaign.responses, sender)
  } else {
    0
  })
}

spec fn planned_letter(plan: Plan, at: Int) -> List<Paragraph>? {
  plan.letters.get(try (try plan.choices.get(at)))
}

spec fn planned_tally(
  plan: Plan,
  writings: [Writing],
  letter: List<Paragraph>?,
  sender: Sender,
) -> Int {
  range_list(0, writings.size)
    .count(at => writings[at].sender == sender and planned_letter(plan, at) == letter)
}

spec fn times_in(responses: [Response], wanted: Response) -> Int {
  responses.count(response => response == wanted)
}

spec fn times_listed(grouping: Grouping, wanted: Response) -> Int {
  grouping.campaigns.sum(campaign => times_in(campaign.responses, wanted))
    + times_in(grouping.individuals, wanted)
}

fn Grouping.place(edit self, response: Response, letter: Size?) {
  claim every wanted: Response {
    times_listed(self, wanted)
      == times_listed(old self, wanted) + if response == wanted { 1 } else { 0 }
  }

  spec heading = if letter is some(number) { (old @campaigns).get(number)?.letter } else { none }
  claim if letter is some(number) { number < @campaigns.size }
  claim every other: List<Paragraph>? {
    every sender: Sender {
      tally(self, other, sender)
        == tally(old self, other, sender)
          + if other == heading and sender == response.sender { 1 } else { 0 }
    }
  }

  claim @campaigns.map(campaign => campaign.letter)
    == (old @campaigns).map(campaign => campaign.letter)

  claim every number, campaign in @campaigns {
    campaign.responses
      == (old @campaigns)[number].responses + if letter == number { [response] } else { [] }
  }

  match letter {
    some(number) => @campaigns[number].responses.push(response)
    none => @individuals.push(response)
  }
}

fn Grouping.by_plan(responses: [Response], plan: Plan) -> Grouping {
  claim every wanted: Response { times_listed(result, wanted) == times_in(responses, wanted) }
  claim every letter: List<Paragraph>? {
    every sender: Sender {
      tally(result, letter, sender) == planned_tally(plan, writings_of(responses), letter, sender)
    }
  }

  claim result.campaigns.map(campaign => campaign.letter) == plan.letters
  claim every number, campaign in result.campaigns {
    writings_of(campaign.responses)
      == choosers(number, plan.choices, writings_of(responses), responses.size)
  }

  var grouping = Grouping { campaigns: plan.letters.map(letter => Campaign { letter }) }
  for at, response in responses {
    invariant every letter: List<Paragraph>? {
      every sender: Sender {
        tally(grouping, letter, sender) == range_list(0, at).count(
          done => writings_of(responses)[done].sender == sender
            and planned_letter(plan, done) == letter
        )
      }
    }

    invariant every number, campaign in grouping.campaigns {
      writings_of(campaign.responses) == choosers(number, plan.choices, writings_of(responses), at)
    }

    grouping.place(response, plan.choices[at])
  }

  grouping
}

spec fn is_reordering(campaign: Campaign, before: Campaign) -> Bool {
  campaign.letter == before.letter and is_permutation(campaign.responses, before.responses)
}

fn Grouping.sort(edit self) {
  claim every wanted: Response { times_listed(self, wanted) == times_listed(old self, wanted) }
  claim every letter: List<Paragraph>? {
    every sender: Sender {
      tally(self, letter, sender) == tally(old self, letter, sender)
    }
  }

  claim every campaign in @campaigns {
    any before in old @campaigns { is_reordering(campaign, before) }
  }

  @campaigns.retain(campaign => not campaign.responses.is_empty())
  @campaigns.sort_by_int(campaign => -senders(campaign.responses).size)
  for edit campaign in @campaigns { campaign.responses.sort_by(response => response.as_shown()) }

  @individuals.sort_by(response => response.as_shown())
}

spec fn writings_of(responses: [Response]) -> List<Writing> {
  responses.map(response => response.writing())
}

// Whether the campaign keeps the rules for questions. Nobody is in it by short answers alone. Its
// letter goes by question, and has no short answer that half or more of its senders didn't give.
spec fn is_sound(campaign: Campaign) -> Bool {
  (every writing in writings_of(campaign.responses) { has_long_answer(writing) })
    and is_by_question(campaign.letter)
    and has_agreed_short_answers(campaign.letter, writings_of(campaign.responses))
}

proof fn soundness_ignores_order(campaign: Campaign, before: Campaign) {
  require is_reordering(campaign, before), is_sound(before)
  claim is_sound(campaign)

  (ours, theirs) = (writings_of(campaign.responses), writings_of(before.responses))
  prove every paragraph in campaign.letter {
    if is_agreed(paragraph, theirs) { is_agreed(paragraph, ours) }
  } by {
    answers.agreement_ignores_order(paragraph, theirs, ours)
  }
}

// The campaign with the most senders comes first, and responses are listed by date.
pub fn Grouping.of(
  responses: [Response],
  min_senders: MinSenders,
  has_questions: Bool = false,
) -> Grouping {
  // No response is lost, repeated or altered.
  claim every wanted: Response { times_listed(result, wanted) == times_in(responses, wanted) }

  // A letter has no wording that only one sender used.
  claim every campaign in result.campaigns {
    every paragraph in campaign.letter {
      is_shared(paragraph, writings_of(responses), has_questions)
    }
  }

  claim if has_questions {
    every campaign in result.campaigns { is_sound(campaign) }
  }

  // Where they go depends on nothing but their writings.
  spec writings = writings_of(responses)
  claim Plan.of(writings, min_senders, has_questions) returns _
  claim every letter: List<Paragraph>? {
    every sender: Sender {
      tally(result, letter, sender)
        == planned_tally(Plan.of(writings, min_senders, has_questions), writings, letter, sender)
    }
  }

  plan = Plan.of(responses.map(response => response.writing()), min_senders, has_questions)
  var grouping = Grouping.by_plan(responses, plan)
  spec unsorted = grouping.campaigns
  prove if has_questions {
    every campaign in unsorted { is_sound(campaign) }
  }

  grouping.sort()
  prove every campaign in grouping.campaigns {
    every before in unsorted {
      if is_reordering(campaign, before) and is_sound(before) { is_sound(campaign) }
    }
  } by {
    soundness_ignores_order(campaign, before)
  }

  grouping
}

// In whatever order the copies are read, each sender has the same number of responses under each
// letter, and the same number of individual ones.
pub proof fn order_never_changes_a_count(
  first: List<Response>,
  second: List<Response>,
  min_senders: MinSenders,
  has_questions: Bool,
  letter: List<Paragraph>?,
  sender: Sender,
) {
  require is_permutation(first, second)
  claim if inbox.collect(first) returns a
      and inbox.collect(second) returns b
      and Grouping.of(a, min_senders, has_questions) returns ours
      and Grouping.of(b, min_senders, has_questions) returns theirs {
    tally(ours, letter, sender) == tally(theirs, letter, sender)
  }

  inbox.collecting_ignores_order(first, second)
}
