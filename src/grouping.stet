// Sorts the responses into campaigns and individual responses.
import ./catalog { Catalog }
import ./corpus { Corpus, MinSenders }
import ./response { Response, senders }

pub data Campaign { letter: List<Text>, responses: List<Response> = [] }
pub data Grouping { campaigns: List<Campaign>, individuals: List<Response> = [] }

// Returns the letter that each response is a copy of, if any. A letter that's left with too few
// senders is withdrawn, and they go to their next best match.
fn choose_letters(corpus: Corpus, catalog: Catalog, min_senders: MinSenders) -> List<Size?> {
  var matches = corpus.phrases.map(phrases => catalog.matches(phrases))
  for number in reverse 0..catalog.letters.size {
    var copies = List<Response>()
    for at, ranked in matches {
      if ranked.first() == number { copies.push(corpus.responses[at]) }
    }

    if senders(copies).size >= min_senders { continue }
    for edit ranked in matches { ranked.retain(other => other != number) }
  }

  matches.map(ranked => ranked.first())
}

spec fn times_in(responses: [Response], wanted: Response) -> Int {
  responses.count(response => response == wanted)
}

spec fn times_listed(grouping: Grouping, wanted: Response) -> Int {
  grouping.campaigns.sum(campaign => times_in(campaign.responses, wanted))
    + times_in(grouping.individuals, wanted)
}

fn Grouping.place(edit self, response: Response, letter: Size?) {
  claim every wanted: Response {
    times_listed(self, wanted)
      == times_listed(old self, wanted) + if response == wanted { 1 } else { 0 }
  }

  match letter {
    some(number) => @campaigns[number].responses.push(response)
    none => @individuals.push(response)
  }
}

// The campaign with the most senders comes first, and responses are listed by date.
pub fn Grouping.of(responses: [Response], min_senders: MinSenders) -> Grouping {
  // No response is lost, repeated or altered.
  claim every wanted: Response { times_listed(result, wanted) == times_in(responses, wanted) }

  corpus = Corpus.new(responses)
  catalog = Catalog.discover(corpus, min_senders)
  choices = choose_letters(corpus, catalog, min_senders)

  var grouping = Grouping {
    campaigns: catalog.letters.map(letter => Campaign { letter: letter.paragraphs }),
  }

  for at, response in responses {
    invariant every wanted: Response {
      times_listed(grouping, wanted) == times_in(responses[..at], wanted)
    }

    grouping.place(response, choices[at])
  }

  grouping.campaigns.retain(campaign => not campaign.responses.is_empty())
  grouping.campaigns.sort_by_int(campaign => -senders(campaign.responses).size)
  for edit campaign in grouping.campaigns {
    campaign.responses.sort_by(response => response.as_shown())
  }

  grouping.individuals.sort_by(response => response.as_shown())
  grouping
}
