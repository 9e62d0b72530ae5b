// Sorts the responses into campaigns and individual responses.
import ./answers
import ./catalog { Catalog, candidates }
import ./corpus { Corpus, MinSenders }
import ./inbox
import ./letter { has_only_shared_wording }
import ./placement
import ./prose { Paragraph }
import ./response { Response, Sender, Writing, senders }

pub data Campaign { letter: List<Paragraph>, responses: List<Response> = [] }
pub data Grouping { campaigns: List<Campaign>, individuals: List<Response> = [] }

// Returns the letter that each response is a copy of, if any. A letter that's left with too few
// senders is withdrawn, and they go to their next best match.
fn choose_letters(corpus: Corpus, catalog: Catalog, min_senders: MinSenders) -> List<Size?> {
  var matches = corpus.phrases.map(phrases => catalog.matches(phrases))
  for number in reverse 0..catalog.letters.size {
    var chosen_by = Set<Sender>()
    for at, ranked in matches {
      if ranked.first() == number { chosen_by.add(corpus.responses[at].sender) }
    }

    if chosen_by.size >= min_senders { continue }
    for edit ranked in matches { ranked.retain(other => other != number) }
  }

  matches.map(ranked => ranked.first())
}

// The letters' texts, and the number of the one that each response goes under, if any.
data Plan { letters: List<List<Paragraph>>, choices: List<Size?> }

fn Plan.without_questions(writings: [Writing], min_senders: MinSenders) -> Plan {
  corpus = Corpus.new(writings)
  catalog = Catalog.of(candidates(corpus, min_senders))
  letters = catalog.letters.map(letter => letter.paragraphs)
  Plan { letters, choices: choose_letters(corpus, catalog, min_senders) }
}

// Returns the responses that chose each of the letters.
fn members_of(letter_count: Size, choices: [Size?], writings: [Writing]) -> List<List<Writing>> {
  var members = List.filled(letter_count, List<Writing>())
  for at, choice in choices {
    if choice is some(number) { members[number].push(writings[at]) }
  }

  members
}

// Takes responses that have no short answers, and returns letters that have none either.
fn Plan.of_long_answers(writings: [Writing], min_senders: MinSenders) -> Plan {
  corpus = Corpus.new(writings)
  var letters = candidates(corpus, min_senders)
    .filter_map(letter => letter.without_short_answers(letter.paragraphs))

  // A letter's senders may vote its paragraphs apart, into short answers. Those then go too, and
  // everyone chooses again.
  loop {
    catalog = Catalog.of(letters)
    choices = choose_letters(corpus, catalog, min_senders)
    members = members_of(catalog.letters.size, choices, writings)
    placed = List.filled_by(
      members.size,
      number => placement.placed(catalog.letters[number].paragraphs, members[number]),
    )
    if placed.all(answers.are_all_long) { return Plan { letters: placed, choices } }

    letters.clear()
    for number, letter in catalog.letters {
      if answers.are_all_long(placed[number]) {
        letters.push(letter)
      } else if letter.without_short_answers(placed[number]) is some(rest) {
        letters.push(rest)
      }
    }
  }
}

fn Plan.with_questions(writings: [Writing], min_senders: MinSenders) -> Plan {
  long = writings.map(writing => answers.long_ones(writing.paragraphs))

  // The search settles ties by the order of the responses, so short answers mustn't affect that.
  order = List
    .filled_by(writings.size, at => at)
    .sorted_by(at => (writings[at].date, writings[at].author, long[at][..], writings[at].sender))
  found = Plan.of_long_answers(
    order.map(at => Writing { ..writings[at], paragraphs: long[at] }),
    min_senders,
  )
  var choices = List<Size?>.filled(writings.size, none)
  for rank, at in order { choices[at] = found.choices[rank] }

  members = members_of(found.letters.size, choices, writings)
  letters = List.filled_by(
    members.size,
    number => answers.completed(found.letters[number], members[number]),
  )
  Plan { letters, choices }
}

fn Plan.of(writings: [Writing], min_senders: MinSenders, has_questions: Bool) -> Plan {
  claim every text in result.letters {
    every paragraph in text { has_only_shared_wording(paragraph.text, writings) }
  }

  if has_questions {
    Plan.with_questions(writings, min_senders)
  } else {
    Plan.without_questions(writings, min_senders)
  }
}

spec fn times_from(responses: [Response], sender: Sender) -> Int {
  responses.count(response => response.sender == sender)
}

// How many of the sender's responses are listed under this letter, or with none as individual ones.
spec fn tally(grouping: Grouping, letter: List<Paragraph>?, sender: Sender) -> Int {
  if letter is none { return times_from(grouping.individuals, sender) }
  grouping.campaigns.sum(campaign => if campaign.letter == letter {
    times_from(campaign.responses, sender)
  } else {
    0
  })
}

spec fn planned_letter(plan: Plan, at: Int) -> List<Paragraph>? {
  plan.letters.get(try (try plan.choices.get(at)))
}

spec fn planned_tally(
  plan: Plan,
  writings: [Writing],
  letter: List<Paragraph>?,
  sender: Sender,
) -> Int {
  range_list(0, writings.size)
    .count(at => writings[at].sender == sender and planned_letter(plan, at) == letter)
}

spec fn times_in(responses: [Response], wanted: Response) -> Int {
  responses.count(response => response == wanted)
}

spec fn times_listed(grouping: Grouping, wanted: Response) -> Int {
  grouping.campaigns.sum(campaign => times_in(campaign.responses, wanted))
    + times_in(grouping.individuals, wanted)
}

fn Grouping.place(edit self, response: Response, letter: Size?) {
  claim every wanted: Response {
    times_listed(self, wanted)
      == times_listed(old self, wanted) + if response == wanted { 1 } else { 0 }
  }

  spec heading = if letter is some(number) { (old @campaigns).get(number)?.letter } else { none }
  claim if letter is some(number) { number < @campaigns.size }
  claim every other: List<Paragraph>? {
    every sender: Sender {
      tally(self, other, sender)
        == tally(old self, other, sender)
          + if other == heading and sender == response.sender { 1 } else { 0 }
    }
  }

  claim @campaigns.map(campaign => campaign.letter)
    == (old @campaigns).map(campaign => campaign.letter)

  match letter {
    some(number) => @campaigns[number].responses.push(response)
    none => @individuals.push(response)
  }
}

fn Grouping.by_plan(responses: [Response], plan: Plan) -> Grouping {
  claim every wanted: Response { times_listed(result, wanted) == times_in(responses, wanted) }
  claim every letter: List<Paragraph>? {
    every sender: Sender {
      tally(result, letter, sender) == planned_tally(plan, writings_of(responses), letter, sender)
    }
  }

  claim result.campaigns.map(campaign => campaign.letter) == plan.letters

  var grouping = Grouping { campaigns: plan.letters.map(letter => Campaign { letter }) }
  for at, response in responses {
    invariant every letter: List<Paragraph>? {
      every sender: Sender {
        tally(grouping, letter, sender) == range_list(0, at).count(
          done => writings_of(responses)[done].sender == sender
            and planned_letter(plan, done) == letter
        )
      }
    }

    grouping.place(response, plan.choices[at])
  }

  grouping
}

fn Grouping.sort(edit self) {
  claim every wanted: Response { times_listed(self, wanted) == times_listed(old self, wanted) }
  claim every letter: List<Paragraph>? {
    every sender: Sender {
      tally(self, letter, sender) == tally(old self, letter, sender)
    }
  }

  claim every campaign in @campaigns {
    any before in old @campaigns { campaign.letter == before.letter }
  }

  @campaigns.retain(campaign => not campaign.responses.is_empty())
  @campaigns.sort_by_int(campaign => -senders(campaign.responses).size)
  for edit campaign in @campaigns { campaign.responses.sort_by(response => response.as_shown()) }

  @individuals.sort_by(response => response.as_shown())
}

spec fn writings_of(responses: [Response]) -> List<Writing> {
  responses.map(response => response.writing())
}

// The campaign with the most senders comes first, and responses are listed by date.
pub fn Grouping.of(
  responses: [Response],
  min_senders: MinSenders,
  has_questions: Bool = false,
) -> Grouping {
  // No response is lost, repeated or altered.
  claim every wanted: Response { times_listed(result, wanted) == times_in(responses, wanted) }

  // A letter has no wording that only one sender used.
  claim every campaign in result.campaigns {
    every paragraph in campaign.letter {
      has_only_shared_wording(paragraph.text, writings_of(responses))
    }
  }

  // Where they go depends on nothing but their writings.
  spec writings = writings_of(responses)
  claim Plan.of(writings, min_senders, has_questions) returns _
  claim every letter: List<Paragraph>? {
    every sender: Sender {
      tally(result, letter, sender)
        == planned_tally(Plan.of(writings, min_senders, has_questions), writings, letter, sender)
    }
  }

  plan = Plan.of(responses.map(response => response.writing()), min_senders, has_questions)
  var grouping = Grouping.by_plan(responses, plan)
  grouping.sort()
  grouping
}

// In whatever order the copies are read, each sender has the same number of responses under each
// letter, and the same number of individual ones.
pub proof fn order_never_changes_a_count(
  first: List<Response>,
  second: List<Response>,
  min_senders: MinSenders,
  has_questions: Bool,
  letter: List<Paragraph>?,
  sender: Sender,
) {
  require is_permutation(first, second)
  claim if inbox.collect(first) returns a
      and inbox.collect(second) returns b
      and Grouping.of(a, min_senders, has_questions) returns ours
      and Grouping.of(b, min_senders, has_questions) returns theirs {
    tally(ours, letter, sender) == tally(theirs, letter, sender)
  }

  inbox.collecting_ignores_order(first, second)
}
