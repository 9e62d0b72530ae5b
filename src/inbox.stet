// Collects the responses from all the mailboxes, and merges the copies of each.
import ./attribution
import ./response { Canonical, Fingerprint, Response, Sender }

// The sender always counts, since a campaign's site may use one Message-ID for everyone.
type Identity { sender: Sender, fingerprint: Fingerprint }

fn identity_of(response: Response) -> Identity {
  Identity { sender: response.sender, fingerprint: response.fingerprint() }
}

fn add_missing(edit kept: List<Text>, others: [Text]) {
  claim every text: Text { kept.has(text) == ((old kept).has(text) or others.has(text)) }

  known = Set.of(kept)
  kept += others.filter(text => not known.has(text))
}

spec fn has_wording_of(kept: Response, sent: Response) -> Bool {
  every paragraph in sent.paragraphs { kept.paragraphs.has(paragraph) }
}

// Keeps whatever another copy says that the first didn't.
fn merge(edit kept: Response, other: Response) {
  claim has_wording_of(kept, old kept) and has_wording_of(kept, other)

  if other.subject != kept.subject {
    kept.warnings.push_unique("Another copy has the subject: {other.subject}")
  }

  if other.paragraphs != kept.paragraphs {
    kept.warnings.push_unique("Its copies differ, so the paragraphs of them all are used")
    add_missing(edit kept.paragraphs, other.paragraphs)
  }

  add_missing(edit kept.warnings, other.warnings)
  kept.sources.extend(other.sources)
}

spec fn are_one_message(copies: [Response]) -> Bool {
  every sent in copies { identity_of(sent) == identity_of(copies[0]) }
}

fn merged(copies: [Response]) -> Response {
  require not copies.is_empty()
  claim if are_one_message(copies) { identity_of(result) == identity_of(copies[0]) }
  claim every sent in copies { has_wording_of(result, sent) }

  var kept = copies[0]
  for other in copies[1..] { merge(edit kept, other) }
  kept
}

// The fullest copy sets the order of the paragraphs, since the others may have been cut short.
fn canonical_of(copies: [Response]) -> Canonical? {
  if copies.size < 2 { return none }
  earliest = try copies.min_by(sent => (sent.date[..], sent.author[..]))
  fullest_first = copies.sorted_by(sent => (-sent.paragraphs.size, sent.paragraphs[..]))
  paragraphs = merged(fullest_first).paragraphs
  Canonical { date: earliest.date, author: earliest.author, paragraphs }
}

fn response_from(copies: [Response]) -> Response {
  require not copies.is_empty()
  claim if are_one_message(copies) { identity_of(result) == identity_of(copies[0]) }
  claim every sent in copies { has_wording_of(result, sent) }

  Response { ..merged(copies), canonical: canonical_of(copies) }
}

// The order of the result affects the grouping, so it mustn't depend on the order of the mailboxes.
fn without_duplicates(copies: [Response]) -> List<Response> {
  // No message counts twice, and none is made up.
  claim result.all_distinct(kept => identity_of(kept))
  claim every kept in result {
    any sent in copies { identity_of(kept) == identity_of(sent) }
  }

  // No message is lost, and nor is a paragraph of any copy.
  claim every sent in copies {
    any kept in result {
      identity_of(kept) == identity_of(sent) and has_wording_of(kept, sent)
    }
  }

  var responses = copies.group_by(sent => identity_of(sent)).map((_, found) => response_from(found))
  responses.sort_by(response => (response.as_grouped(), response.sender))
  responses
}

// Takes every copy in the run at once, since who sent one can depend on the others.
pub fn collect(take copies: List<Response>) -> List<Response> {
  attribution.settle_senders(edit copies)
  without_duplicates(copies)
}

// Where a message was found has no bearing on which message it is.
pub proof fn copies_are_one_message(response: Response, elsewhere: List<Text>) {
  claim identity_of(Response { ..response, sources: elsewhere }) == identity_of(response)
}

pub proof fn two_people_are_never_merged(first: Response, second: Response) {
  claim if first.sender != second.sender { identity_of(first) != identity_of(second) }
}
