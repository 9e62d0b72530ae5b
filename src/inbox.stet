// Collects the responses from all the mailboxes, and merges the copies of each.
import ./attribution
import ./response { Fingerprint, Response, Sender }

// The sender always counts, since a campaign's site may use one Message-ID for everyone.
type Identity { sender: Sender, fingerprint: Fingerprint }

fn identity_of(response: Response) -> Identity {
  Identity { sender: response.sender, fingerprint: response.fingerprint() }
}

fn add_missing(edit kept: List<Text>, others: [Text]) {
  claim every text: Text { kept.has(text) == ((old kept).has(text) or others.has(text)) }

  known = Set.of(kept)
  kept += others.filter(text => not known.has(text))
}

spec fn has_wording_of(kept: Response, sent: Response) -> Bool {
  every paragraph in sent.paragraphs { kept.paragraphs.has(paragraph) }
}

// Keeps whatever another copy says that the first didn't.
fn merge(edit kept: Response, other: Response) {
  claim has_wording_of(kept, old kept) and has_wording_of(kept, other)

  if other.subject != kept.subject {
    kept.warnings.push_unique("Another copy has the subject: {other.subject}")
  }

  if other.paragraphs != kept.paragraphs {
    kept.warnings.push_unique("Its copies differ, so the paragraphs of them all are used")
    add_missing(edit kept.paragraphs, other.paragraphs)
  }

  add_missing(edit kept.warnings, other.warnings)
  kept.sources.extend(other.sources)
}

pub type Inbox { by_identity: Map<Identity, Response> }

// It takes every copy in the run at once, since who sent one can depend on the others.
pub fn Inbox.of(take copies: List<Response>) -> Inbox {
  attribution.settle_senders(edit copies)
  var inbox = Inbox { by_identity: Map() }
  for response in take copies { inbox.add(response) }
  inbox
}

fn Inbox.add(edit self, response: Response) {
  // A message adds to the count only the first time that it's seen.
  claim @by_identity.size
    == old @by_identity.size + if (old @by_identity).has(identity_of(response)) { 0 } else { 1 }

  // Merging loses no paragraph, from this message or an earlier one.
  claim @by_identity.get(identity_of(response)) is some(kept) and has_wording_of(kept, response)
  claim every key, earlier in old @by_identity {
    @by_identity.get(key) is some(kept) and has_wording_of(kept, earlier)
  }

  identity = identity_of(response)
  if edit @by_identity.get(identity) is some(first) {
    merge(edit first, response)
  } else {
    @by_identity[identity] = response
  }
}

// Returns the responses by date, so that the order of the mailboxes doesn't affect the grouping.
pub fn Inbox.responses(self) -> List<Response> {
  claim is_permutation(result, @by_identity.values())

  var responses = @by_identity.values()
  responses.sort_by(response => (response.date[..], response.author[..], response.paragraphs[..]))
  responses
}

// Where a message was found has no bearing on which message it is.
pub proof fn copies_are_one_message(response: Response, elsewhere: List<Text>) {
  claim identity_of(Response { ..response, sources: elsewhere }) == identity_of(response)
}

pub proof fn two_people_are_never_merged(first: Response, second: Response) {
  claim if first.sender != second.sender { identity_of(first) != identity_of(second) }
}
