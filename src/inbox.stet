// Collects the responses from all the mailboxes, and merges the copies of each.
part proofs/inbox

import ./attribution { are_one_person, are_three_people, gained_reply_to, is_original_of }
import ./byline { Sender }
import ./prose { Paragraph }
import ./response { Canonical, Fingerprint, Response, Writing }

// The sender always counts, since a campaign's site may use one Message-ID for everyone.
type Identity { sender: Sender, fingerprint: Fingerprint }

fn identity_of(response: Response) -> Identity {
  Identity { sender: response.sender, fingerprint: response.fingerprint() }
}

spec fn with_missing<T: Exact>(kept: [T], others: [T]) -> List<T> {
  claim if kept.is_empty() { result == others }

  last = others.last() else return kept
  with_missing(kept, others[..others.size - 1])
    + if others.count_of(last) > kept.count_of(last) { [last] } else { [] }
}

// Adds the uses of each item that go beyond those that are kept, in order.
fn add_missing<T: Key + Copy + Owned>(edit kept: List<T>, others: [T]) {
  claim every item: T {
    kept.count_of(item) == max((old kept).count_of(item), others.count_of(item))
  }

  claim kept == with_missing(old kept, others)

  var unmatched = Map<T, Int>()
  for at, item in kept {
    invariant every other: T { (unmatched.get(other) else 0) == kept[..at].count_of(other) }

    unmatched.increment(item)
  }

  for at, item in others {
    invariant every other: T {
      (unmatched.get(other) else 0) == (old kept).count_of(other) - others[..at].count_of(other)
    }

    invariant every other: T {
      kept.count_of(other) == max((old kept).count_of(other), others[..at].count_of(other))
    }

    invariant kept == with_missing(old kept, others[..at])

    edit count = unmatched.get_or_insert(item, 0)
    count -= 1
    if count < 0 { kept.push(item) }
  }
}

// Whether each item is kept at least as often as it was sent.
spec fn has_each_use<T: Exact>(kept: [T], sent: [T]) -> Bool {
  every item in sent { kept.count_of(item) >= sent.count_of(item) }
}

spec fn has_all_of(kept: Response, sent: Response) -> Bool {
  has_each_use(kept.paragraphs, sent.paragraphs)
    and has_each_use(kept.sign_off, sent.sign_off)
    and (every warning in sent.warnings { kept.warnings.has(warning) })
    and every source in sent.sources { kept.sources.has(source) }
}

// Whether each paragraph was in one of the copies just as often, and under the same question there.
spec fn has_only_paragraphs_of(kept: Response, copies: [Response]) -> Bool {
  opaque
  every paragraph in kept.paragraphs {
    any sent in copies {
      sent.paragraphs.count_of(paragraph) == kept.paragraphs.count_of(paragraph)
    }
  }
}

// Whether the response's author, or one of its warnings, gives the name that this copy was sent
// under, as one of the copies spells it.
spec fn gives_name(kept: Response, sent: Response, copies: [Response]) -> Bool {
  sent.name == "" or any other in copies {
    other.name == sent.name
      and (kept.author == other.author
        or any warning in kept.warnings { warning.bytes.ends_with(other.author) })
  }
}

spec fn times_cited(responses: [Response], source: Text) -> Int {
  responses.sum(response => response.sources.count_of(source))
}

// Keeps whatever another copy says that the first didn't.
fn merge(edit kept: Response, other: Response) {
  claim has_all_of(kept, old kept) and has_all_of(kept, other)
  claim kept.sources == old kept.sources + other.sources
  claim every paragraph: Paragraph {
    kept.paragraphs.count_of(paragraph)
      == max((old kept.paragraphs).count_of(paragraph), other.paragraphs.count_of(paragraph))
  }

  if other.subject != kept.subject {
    kept.warnings.push_unique("Another copy has the subject: {other.subject}")
  }

  if other.paragraphs != kept.paragraphs or other.as_sent() != kept.as_sent() {
    kept.warnings.push_unique("Its copies differ, so the paragraphs of them all are used")
    if kept.original is none { kept.original = kept.paragraphs }
    add_missing(edit kept.paragraphs, other.paragraphs)
  }

  add_missing(edit kept.sign_off, other.sign_off)
  add_missing(edit kept.warnings, other.warnings)
  kept.sources.extend(other.sources)
}

spec fn are_one_message(copies: [Response]) -> Bool {
  every sent in copies { identity_of(sent) == identity_of(copies[0]) }
}

fn merged(copies: [Response]) -> Response {
  require not copies.is_empty()
  claim if are_one_message(copies) { identity_of(result) == identity_of(copies[0]) }
  claim every sent in copies {
    has_all_of(result, sent) and gives_name(result, sent, copies)
  }

  claim has_only_paragraphs_of(result, copies)

  claim every source: Text {
    result.sources.count_of(source) == times_cited(copies, source)
  }

  claim if copies.size == 1 { result == copies[0] }

  var kept = copies[0], names = Set.of([kept.name])
  for at in 1..copies.size {
    invariant every sent in copies[..at] { has_all_of(kept, sent) }
    invariant every sent in copies[..at] { gives_name(kept, sent, copies) }
    invariant every name in names {
      any sent in copies[..at] { sent.name == name }
    }

    other = copies[at]
    if not other.name.is_empty() and names.add(other.name) {
      kept.warnings.push("Another copy is from: {other.author}")
    }

    merge(edit kept, other)
  }

  kept
}

// The fullest copy sets the order of the paragraphs, since the others may have been cut short.
fn rank(sent: Response) -> (Int, [Paragraph]) { (-sent.paragraphs.size, sent.paragraphs[..]) }

spec fn is_ranking_of(versions: [(Int, [Paragraph])], copies: [Response]) -> Bool {
  is_permutation(versions, copies.map(sent => rank(sent))) and versions.sorted((a, b) => a < b)
}

spec fn combined(versions: [(Int, [Paragraph])]) -> List<Paragraph> {
  last = versions.last() else return []
  with_missing(combined(versions[..versions.size - 1]), last.1)
}

// Whether this is what a message with these copies is grouped by. Their order plays no part.
spec fn is_version_of(version: Writing, copies: [Response]) -> Bool {
  opaque
  Writing { date, author, paragraphs, .. } = version
  (any sent in copies { (sent.date, sent.author) == (date, author) })
    and (every sent in copies { (date, author) <= (sent.date[..], sent.author[..]) })
    and any versions: List<(Int, [Paragraph])> {
      is_ranking_of(versions, copies) and paragraphs == combined(versions)
    }
}

fn canonical_of(copies: [Response]) -> Canonical? {
  claim match result {
    some(found) => every sender: Sender { is_version_of(found.writing(sender), copies) }
    none => copies.size < 2
  }

  if copies.size < 2 { return none }
  earliest = try copies.min_by(sent => (sent.date[..], sent.author[..]))
  versions = copies.map(sent => rank(sent)).sorted()
  var paragraphs = List<Paragraph>()
  for at, version in versions {
    invariant paragraphs == combined(versions[..at])

    add_missing(edit paragraphs, version.1)
  }

  prove is_ranking_of(versions, copies) and paragraphs == combined(versions)
  Canonical { date: earliest.date, author: earliest.author, paragraphs }
}

fn response_from(copies: [Response]) -> Response {
  require not copies.is_empty()
  claim if are_one_message(copies) { identity_of(result) == identity_of(copies[0]) }
  claim every sent in copies {
    has_all_of(result, sent) and gives_name(result, sent, copies)
  }

  claim has_only_paragraphs_of(result, copies)

  claim every source: Text {
    result.sources.count_of(source) == times_cited(copies, source)
  }

  claim is_version_of(result.writing(), copies)

  prove if copies.size == 1 {
    is_ranking_of([rank(copies[0])], copies) and combined([rank(copies[0])]) == copies[0].paragraphs
  }

  Response { ..merged(copies), canonical: canonical_of(copies) }
}

fn sort_for_grouping(edit responses: [Response]) {
  claim is_permutation(responses, old responses)
  claim responses.sorted((a, b) => a.writing() < b.writing())

  responses.sort_by(kept => kept.writing())
}

spec fn copies_of(identity: Identity, copies: [Response]) -> List<Response> {
  copies.filter(sent => identity_of(sent) == identity)
}

// Whether there's one response for each message, in an order that the copies' order plays no part
// in.
spec fn is_canonical(responses: [Response], copies: [Response]) -> Bool {
  opaque
  responses.all_distinct(kept => identity_of(kept))
    and (every sent in copies {
      any kept in responses { identity_of(kept) == identity_of(sent) }
    })
    and (every kept in responses {
      is_version_of(kept.writing(), copies_of(identity_of(kept), copies))
    })
    and responses.sorted((a, b) => a.writing() < b.writing())
}

// The order of the result affects the grouping, so it mustn't depend on the order of the mailboxes.
fn without_duplicates(copies: [Response]) -> List<Response> {
  // No message counts twice, and none is made up.
  claim result.all_distinct(kept => identity_of(kept))
  claim every kept in result {
    any sent in copies { identity_of(kept) == identity_of(sent) }
  }

  // No message is lost, and nor is the name, or a paragraph, warning or source of any copy.
  claim every sent in copies {
    any kept in result {
      identity_of(kept) == identity_of(sent)
        and has_all_of(kept, sent)
        and gives_name(kept, sent, copies)
    }
  }

  claim every source: Text { times_cited(result, source) == times_cited(copies, source) }

  claim every kept in result {
    has_only_paragraphs_of(kept, copies_of(identity_of(kept), copies))
  }

  claim is_canonical(result, copies)

  groups = copies.group_by(sent => identity_of(sent))
  var responses = groups.map((_, found) => response_from(found))
  prove every source: Text {
    times_cited(responses, source) == times_cited(copies, source)
  } by {
    sum_by_groups(copies, sent => identity_of(sent), groups, sent => sent.sources.count_of(source))
  }

  prove every _, found in groups { are_one_message(found) }
  prove responses.map(kept => identity_of(kept)) == groups.keys()
  prove responses.all_distinct(kept => identity_of(kept))
  prove every identity, found in groups { found == copies_of(identity, copies) }

  prove every kept in responses {
    is_version_of(kept.writing(), copies_of(identity_of(kept), copies))
  }

  prove every sent in copies {
    any kept in responses {
      identity_of(kept) == identity_of(sent)
        and has_all_of(kept, sent)
        and gives_name(kept, sent, copies_of(identity_of(sent), copies))
    }
  }

  sort_for_grouping(edit responses)
  responses
}

// Whether one sender's two copies are of the same message. It's written without `fingerprint`, so
// that a slip there can't pass.
spec fn is_same_message(a: Response, b: Response) -> Bool {
  a.message_id == b.message_id
    and (a.message_id is not none
      or (a.date == b.date and a.subject == b.subject and a.as_sent() == b.as_sent()))
}

spec fn stands_for(kept: Response, sent: Response) -> Bool {
  kept.sender.address == sent.sender.address
    and is_same_message(kept, sent)
    and has_all_of(kept, sent)
}

spec fn are_merged(responses: [Response], a: Response, b: Response) -> Bool {
  any kept in responses { stands_for(kept, a) and stands_for(kept, b) }
}

// Whether the copies are in responses that have the same sender, or else different ones.
spec fn are_credited(responses: [Response], a: Response, b: Response, to_one_sender: Bool) -> Bool {
  any first in responses {
    any second in responses {
      stands_for(first, a)
        and stands_for(second, b)
        and (first.sender == second.sender) == to_one_sender
    }
  }
}

// Takes every copy in the run at once, since who sent one can depend on the others.
pub fn collect(take copies: List<Response>) -> List<Response> {
  // A copy that came through a named list is judged by the Reply-To that it gets back.
  spec read_in = attribution.with_lists_undone(old copies)

  // Each copy is in a response, with its name and all its paragraphs and warnings, and it's cited
  // just once.
  claim every sent in read_in {
    any kept in result { stands_for(kept, sent) and gives_name(kept, sent, read_in) }
  }

  claim every source: Text { times_cited(result, source) == times_cited(read_in, source) }

  // No message counts twice, and none is made up.
  claim result.all_distinct(kept => identity_of(kept))
  claim every kept in result {
    any sent in read_in { stands_for(kept, sent) }
  }

  // A message counts once however many mailboxes it's in, and even if a copy gained a Reply-To.
  claim every a in read_in {
    every b in read_in {
      if a.sender == b.sender and a.name == b.name and is_same_message(a, b) {
        are_merged(result, a, b)
      }
    }
  }

  claim every relayed in read_in {
    if gained_reply_to(read_in, relayed) {
      any original in read_in {
        is_original_of(original, relayed) and are_merged(result, relayed, original)
      }
    }
  }

  // Nobody's message is merged into another sender's.
  claim every sent in attribution.settled(old copies) {
    any kept in result { kept.sender == sent.sender and stands_for(kept, sent) }
  }

  // One person is one sender, however often they write, and three at one address are three.
  claim every a in read_in {
    every b in read_in {
      if are_one_person(read_in, a, b) { are_credited(result, a, b, true) }
    }
  }

  claim every a in read_in {
    every b in read_in {
      every c in read_in {
        if are_three_people(a, b, c)
            and not (gained_reply_to(read_in, a) and gained_reply_to(read_in, b)) {
          are_credited(result, a, b, false)
        }
      }
    }
  }

  // A response only has its own copies' paragraphs, each under the question that it had there.
  claim every kept in result {
    has_only_paragraphs_of(kept, copies_of(identity_of(kept), attribution.settled(old copies)))
  }

  claim is_canonical(result, attribution.settled(old copies))

  attribution.settle_senders(edit copies)
  responses = without_duplicates(copies)
  prove every at, sent in read_in {
    any kept in responses {
      identity_of(kept) == identity_of(copies[at])
        and stands_for(kept, sent)
        and gives_name(kept, sent, read_in)
    }
  } by {
    settling_hides_nothing(responses, copies, read_in, at)
  }

  prove every i, a in read_in {
    every j, b in read_in {
      if copies[i].sender == copies[j].sender and is_same_message(a, b) {
        are_merged(responses, a, b)
      }
    }
  }

  responses
}

// Grouping is given the same texts and senders, in the same order, however the copies are read.
pub proof fn collecting_ignores_order(first: List<Response>, second: List<Response>) {
  require is_permutation(first, second)
  claim collect(first).map(kept => kept.writing()) == collect(second).map(kept => kept.writing())

  attribution.settling_ignores_order(first, second)
  the_keys_ignore_order(
    collect(first),
    attribution.settled(first),
    collect(second),
    attribution.settled(second),
  )
}
