// Sorts the responses into campaigns and individual responses.
import ./answers { is_agreed }
import ./byline { Sender }
import ./corpus { MinSenders }
import ./inbox
import ./planning {
  Plan, choosers, has_agreed_short_answers, has_long_answer, is_by_question, is_shared,
}
import ./prose { Paragraph }
import ./response { Response, Writing, senders }

pub data Campaign { letter: List<Paragraph>, responses: List<Response> = [] }
pub data Grouping { campaigns: List<Campaign>, individuals: List<Response> = [] }

spec fn times_from(responses: [Response], sender: Sender) -> Int {
  responses.count(response => response.sender == sender)
}

// How many of the sender's responses are listed under this letter, or with none as individual ones.
spec fn tally(grouping: Grouping, letter: List<Paragraph>?, sender: Sender) -> Int {
  if letter is none { return times_from(grouping.individuals, sender) }
  grouping.campaigns.sum(campaign => if campaign.letter == letter {
    times_from(campaign.responses, sender)
  } else {
    0
  })
}

spec fn planned_letter(plan: Plan, at: Int) -> List<Paragraph>? {
  plan.letters.get(try (try plan.choices.get(at)))
}

spec fn planned_tally(
  plan: Plan,
  writings: [Writing],
  letter: List<Paragraph>?,
  sender: Sender,
) -> Int {
  range_list(0, writings.size)
    .count(at => writings[at].sender == sender and planned_letter(plan, at) == letter)
}

spec fn times_in(responses: [Response], wanted: Response) -> Int {
  responses.count(response => response == wanted)
}

spec fn times_listed(grouping: Grouping, wanted: Response) -> Int {
  grouping.campaigns.sum(campaign => times_in(campaign.responses, wanted))
    + times_in(grouping.individuals, wanted)
}

fn Grouping.place(edit self, response: Response, letter: Size?) {
  claim every wanted: Response {
    times_listed(self, wanted)
      == times_listed(old self, wanted) + if response == wanted { 1 } else { 0 }
  }

  spec heading = if letter is some(number) { (old @campaigns).get(number)?.letter } else { none }
  claim if letter is some(number) { number < @campaigns.size }
  claim every other: List<Paragraph>? {
    every sender: Sender {
      tally(self, other, sender)
        == tally(old self, other, sender)
          + if other == heading and sender == response.sender { 1 } else { 0 }
    }
  }

  claim @campaigns.map(campaign => campaign.letter)
    == (old @campaigns).map(campaign => campaign.letter)

  claim every number, campaign in @campaigns {
    campaign.responses
      == (old @campaigns)[number].responses + if letter == number { [response] } else { [] }
  }

  match letter {
    some(number) => @campaigns[number].responses.push(response)
    none => @individuals.push(response)
  }
}

fn Grouping.by_plan(responses: [Response], plan: Plan) -> Grouping {
  claim every wanted: Response { times_listed(result, wanted) == times_in(responses, wanted) }
  claim every letter: List<Paragraph>? {
    every sender: Sender {
      tally(result, letter, sender) == planned_tally(plan, writings_of(responses), letter, sender)
    }
  }

  claim result.campaigns.map(campaign => campaign.letter) == plan.letters
  claim every number, campaign in result.campaigns {
    writings_of(campaign.responses)
      == choosers(number, plan.choices, writings_of(responses), responses.size)
  }

  var grouping = Grouping { campaigns: plan.letters.map(letter => Campaign { letter }) }
  for at, response in responses {
    invariant every letter: List<Paragraph>? {
      every sender: Sender {
        tally(grouping, letter, sender) == range_list(0, at).count(
          done => writings_of(responses)[done].sender == sender
            and planned_letter(plan, done) == letter
        )
      }
    }

    invariant every number, campaign in grouping.campaigns {
      writings_of(campaign.responses) == choosers(number, plan.choices, writings_of(responses), at)
    }

    grouping.place(response, plan.choices[at])
  }

  grouping
}

spec fn is_reordering(campaign: Campaign, before: Campaign) -> Bool {
  campaign.letter == before.letter and is_permutation(campaign.responses, before.responses)
}

fn listing_key(response: Response) -> (Str, Str, [Paragraph], [Text]) {
  (response.date, response.author, response.paragraphs, response.sign_off)
}

fn Grouping.sort(edit self) {
  claim every wanted: Response { times_listed(self, wanted) == times_listed(old self, wanted) }
  claim every letter: List<Paragraph>? {
    every sender: Sender {
      tally(self, letter, sender) == tally(old self, letter, sender)
    }
  }

  claim every campaign in @campaigns {
    any before in old @campaigns { is_reordering(campaign, before) }
  }

  @campaigns.retain(campaign => not campaign.responses.is_empty())
  @campaigns.sort_by_int(campaign => -senders(campaign.responses).size)
  for edit campaign in @campaigns {
    campaign.responses.sort_by(response => listing_key(response))
  }

  @individuals.sort_by(response => listing_key(response))
}

spec fn writings_of(responses: [Response]) -> List<Writing> {
  responses.map(response => response.writing())
}

// Whether the campaign keeps the rules for questions. Nobody is in it by short answers alone. Its
// letter goes by question, and has no short answer that half or more of its senders didn't give.
spec fn is_sound(campaign: Campaign) -> Bool {
  (every writing in writings_of(campaign.responses) { has_long_answer(writing) })
    and is_by_question(campaign.letter)
    and has_agreed_short_answers(campaign.letter, writings_of(campaign.responses))
}

proof fn soundness_ignores_order(campaign: Campaign, before: Campaign) {
  require is_reordering(campaign, before), is_sound(before)
  claim is_sound(campaign)

  (ours, theirs) = (writings_of(campaign.responses), writings_of(before.responses))
  prove every paragraph in campaign.letter {
    if is_agreed(paragraph, theirs) { is_agreed(paragraph, ours) }
  } by {
    answers.agreement_ignores_order(paragraph, theirs, ours)
  }
}

// The campaign with the most senders comes first, and responses are listed by date.
pub fn Grouping.of(
  responses: [Response],
  min_senders: MinSenders,
  has_questions: Bool = false,
) -> Grouping {
  // No response is lost, repeated or altered.
  claim every wanted: Response { times_listed(result, wanted) == times_in(responses, wanted) }

  // A letter has no wording that only one sender used.
  claim every campaign in result.campaigns {
    every paragraph in campaign.letter {
      is_shared(paragraph, writings_of(responses), has_questions)
    }
  }

  claim if has_questions {
    every campaign in result.campaigns { is_sound(campaign) }
  }

  // Where they go depends on nothing but their writings.
  spec writings = writings_of(responses)
  claim Plan.of(writings, min_senders, has_questions) returns _
  claim every letter: List<Paragraph>? {
    every sender: Sender {
      tally(result, letter, sender)
        == planned_tally(Plan.of(writings, min_senders, has_questions), writings, letter, sender)
    }
  }

  plan = Plan.of(responses.map(response => response.writing()), min_senders, has_questions)
  var grouping = Grouping.by_plan(responses, plan)
  spec unsorted = grouping.campaigns
  prove if has_questions {
    every campaign in unsorted { is_sound(campaign) }
  }

  grouping.sort()
  prove every campaign in grouping.campaigns {
    every before in unsorted {
      if is_reordering(campaign, before) and is_sound(before) { is_sound(campaign) }
    }
  } by {
    soundness_ignores_order(campaign, before)
  }

  grouping
}

// In whatever order the copies are read, each sender has the same number of responses under each
// letter, and the same number of individual ones.
pub proof fn order_never_changes_a_count(
  first: List<Response>,
  second: List<Response>,
  min_senders: MinSenders,
  has_questions: Bool,
  letter: List<Paragraph>?,
  sender: Sender,
) {
  require is_permutation(first, second)
  claim if inbox.collect(first) returns a
      and inbox.collect(second) returns b
      and Grouping.of(a, min_senders, has_questions) returns ours
      and Grouping.of(b, min_senders, has_questions) returns theirs {
    tally(ours, letter, sender) == tally(theirs, letter, sender)
  }

  inbox.collecting_ignores_order(first, second)
}
