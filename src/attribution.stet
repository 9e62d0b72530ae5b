// Works out who sent each message, where that takes more than the message's own header.
part proofs/attribution

import ./byline { Sender }
import ./response { Fingerprint, Response }

// It's more than two, since people spell their own name in more than one way.
const min_shared_names = 3

// What the copies of a message have in common, even if a distribution list gave some a Reply-To.
pub type Origin { address: Text, name: Text, fingerprint: Fingerprint }

pub fn origin_of(sent: Response) -> Origin {
  Origin { address: sent.sender.address, name: sent.name, fingerprint: sent.fingerprint() }
}

pub fn has_reply_to(sent: Response) -> Bool { not sent.sender.reply_to.is_empty() }

pub spec fn is_original_of(original: Response, sent: Response) -> Bool {
  origin_of(original) == origin_of(sent) and not has_reply_to(original)
}

spec fn has_several_reply_tos(copies: [Response], origin: Origin) -> Bool {
  any first in copies {
    any second in copies {
      origin_of(first) == origin
        and origin_of(second) == origin
        and has_reply_to(first)
        and has_reply_to(second)
        and first.sender.reply_to != second.sender.reply_to
    }
  }
}

pub spec fn gained_reply_to(copies: [Response], sent: Response) -> Bool {
  has_reply_to(sent)
    and not has_several_reply_tos(copies, origin_of(sent))
    and any original in copies { is_original_of(original, sent) }
}

spec fn is_chosen_original(copies: [Response], original: Response, sent: Response) -> Bool {
  is_original_of(original, sent) and every other in copies {
    if is_original_of(other, sent) {
      (original.sender, original.author) <= (other.sender, other.author)
    }
  }
}

spec fn unrelayed(copies: [Response], sent: Response) -> Response {
  if gained_reply_to(copies, sent)
      and copies.first_where(other => is_chosen_original(copies, other, sent)) is some(original) {
    Response { ..sent, sender: original.sender, author: original.author }
  } else {
    sent
  }
}

// Returns the sender and author of each message's copy with no Reply-To. If there are several, it
// takes the one that sorts first, since the one that's read first depends on the mailboxes' order.
fn original_bylines(copies: [Response]) -> Map<Origin, (Sender, Text)> {
  claim every origin, byline in result {
    any sent in copies {
      origin_of(sent) == origin and not has_reply_to(sent) and byline == (sent.sender, sent.author)
    }
  }

  claim every sent in copies {
    if not has_reply_to(sent) {
      result.get(origin_of(sent)) is some(byline) and byline <= (sent.sender, sent.author)
    }
  }

  var bylines = Map<Origin, (Sender, Text)>()
  for sent in copies {
    if has_reply_to(sent) { continue }
    origin = origin_of(sent)
    byline = (sent.sender, sent.author)
    if bylines.get(origin) is some(known) and known <= byline { continue }
    bylines[origin] = byline
  }

  bylines
}

fn with_several_reply_tos(copies: [Response]) -> Set<Origin> {
  claim every origin: Origin { result.has(origin) == has_several_reply_tos(copies, origin) }

  var firsts = Map<Origin, Text>(), found = Set<Origin>()
  for at, sent in copies {
    invariant every origin, first in firsts {
      any seen in copies[..at] {
        origin_of(seen) == origin and has_reply_to(seen) and seen.sender.reply_to == first
      }
    }

    invariant every seen in copies[..at] {
      if has_reply_to(seen) {
        found.has(origin_of(seen)) or firsts.get(origin_of(seen)) == seen.sender.reply_to
      }
    }

    invariant every origin in found { has_several_reply_tos(copies, origin) }

    if not has_reply_to(sent) { continue }
    origin = origin_of(sent)
    if firsts.get_or_insert(origin, sent.sender.reply_to) != sent.sender.reply_to {
      found.add(origin)
    }
  }

  found
}

// Gives a copy that gained a Reply-To the sender of one that didn't. Copies with different
// Reply-Tos are left alone, since a site may use one name and ID for everyone.
fn drop_gained_reply_tos(edit copies: [Response]) {
  claim every at, before in old copies {
    if gained_reply_to(old copies, before) {
      any original in old copies {
        is_original_of(original, before)
          and copies[at] == Response { ..before, sender: original.sender, author: original.author }
      }
    } else {
      copies[at] == before
    }
  }

  claim copies == (old copies).map(sent => unrelayed(old copies, sent))

  originals = original_bylines(copies)
  disputed = with_several_reply_tos(copies)
  for edit sent in copies {
    if not has_reply_to(sent) { continue }
    origin = origin_of(sent)
    if not disputed.has(origin) and originals.get(origin) is some((sender, author)) {
      sent.sender = sender
      sent.author = author
    }
  }
}

pub spec fn names_of(copies: [Response], sender: Sender) -> SpecSet<Text> {
  SpecSet.of(
    copies.filter(sent => sent.sender == sender and sent.name != "").map(sent => sent.name)
  )
}

pub fn shared_senders(copies: [Response]) -> Set<Sender> {
  claim every sender: Sender { result.has(sender) == (names_of(copies, sender).size() >= 3) }

  var names = Map<Sender, Set<Text>>()
  for at, sent in copies {
    invariant every sender: Sender {
      every name: Text {
        (names.get(sender) is some(used) and used.has(name))
          == names_of(copies[..at], sender).has(name)
      }
    }

    if not sent.name.is_empty() { names.get_or_insert(sent.sender, Set()).add(sent.name) }
  }

  prove every sender, used in names { SpecSet.of(used.keys()) == names_of(copies, sender) }
  prove every sender, used in names { used.size == names_of(copies, sender).size() }
  prove every sender: Sender { names.has(sender) or names_of(copies, sender).size() == 0 }
  names.retain((_, used) => used.size >= min_shared_names)
  Set.of(names.keys())
}

// Makes each name at a shared address a sender of its own, and its nameless messages one more.
pub fn split_shared_addresses(edit copies: [Response], shared: Set<Sender>) {
  claim every at, before in old copies {
    copies[at]
      == if shared.has(before.sender) {
        Response { ..before, sender: Sender { ..before.sender, name: before.name } }
      } else {
        before
      }
  }

  for edit sent in copies {
    if shared.has(sent.sender) { sent.sender.name = sent.name }
  }
}

pub spec fn are_three_people(a: Response, b: Response, c: Response) -> Bool {
  a.sender == b.sender
    and b.sender == c.sender
    and a.name != b.name
    and b.name != c.name
    and a.name != c.name
    and a.name != ""
    and b.name != ""
    and c.name != ""
}

// A relayed copy only counts if it's of the same message, as its Reply-To isn't really its
// sender's.
pub spec fn are_one_person(copies: [Response], a: Response, b: Response) -> Bool {
  a.sender == b.sender
    and a.name == b.name
    and (a.fingerprint() == b.fingerprint()
      or not (gained_reply_to(copies, a) or gained_reply_to(copies, b)))
}

proof fn three_people_make_three_names(copies: [Response], a: Response, b: Response, c: Response) {
  claim if copies.has(a) and copies.has(b) and copies.has(c) and are_three_people(a, b, c) {
    names_of(copies, a.sender).size() >= 3
  }

  if copies.has(a) and copies.has(b) and copies.has(c) and are_three_people(a, b, c) {
    spec names = names_of(copies, a.sender)
    prove names.without(a.name).without(b.name).without(c.name).size() == names.size() - 3
  }
}

spec fn named(copies: [Response], sent: Response) -> Response {
  if names_of(copies, sent.sender).size() >= 3 {
    Response { ..sent, sender: Sender { ..sent.sender, name: sent.name } }
  } else {
    sent
  }
}

pub spec fn settled(copies: [Response]) -> List<Response> {
  copies.map(sent => named(copies, unrelayed(copies, sent)))
}

proof fn one_person_stays_one(copies: [Response], a: Response, b: Response) {
  require are_one_person(copies, a, b)
  claim unrelayed(copies, a).sender == unrelayed(copies, b).sender

  if a.fingerprint() == b.fingerprint() {
    prove origin_of(a) == origin_of(b)
    prove gained_reply_to(copies, a) == gained_reply_to(copies, b)
    prove every other in copies {
      is_chosen_original(copies, other, a) == is_chosen_original(copies, other, b)
    }
  }
}

// Takes every copy in the run, each with the sender that its own header gives.
pub fn settle_senders(edit copies: [Response]) {
  claim copies == settled(old copies)

  // Nothing changes but who a copy is credited to, and that's still someone at its address.
  claim every at, before in old copies {
    copies[at] == Response { ..before, sender: copies[at].sender, author: copies[at].author }
      and copies[at].sender.address == before.sender.address
  }

  // Two copies with the same header get the same sender, and so do one person's other messages.
  claim every i, a in old copies {
    every j, b in old copies {
      if are_one_person(old copies, a, b) { copies[i].sender == copies[j].sender }
    }
  }

  // A relayed copy ends up with the same sender as its original, even at a shared address.
  claim every at, before in old copies {
    if gained_reply_to(old copies, before) {
      any other, original in old copies {
        is_original_of(original, before) and copies[at].sender == copies[other].sender
      }
    }
  }

  // Any two of three people at one address stay apart, unless both are counted without its
  // Reply-To.
  claim every i, a in old copies {
    every j, b in old copies {
      every c in old copies {
        if are_three_people(a, b, c)
            and not (gained_reply_to(old copies, a) and gained_reply_to(old copies, b)) {
          copies[i].sender != copies[j].sender
        }
      }
    }
  }

  // Names are counted first, so a relayed copy's counts with its Reply-To, and its original's
  // without.
  shared = shared_senders(copies)
  drop_gained_reply_tos(edit copies)
  prove every i, a in old copies {
    every j, b in old copies {
      if are_one_person(old copies, a, b) {
        copies[i].sender == copies[j].sender and copies[i].name == copies[j].name
      }
    }
  } by {
    one_person_stays_one(old copies, a, b)
  }

  prove every a in old copies {
    every b in old copies {
      every c in old copies {
        if are_three_people(a, b, c) { shared.has(a.sender) }
      }
    }
  } by {
    three_people_make_three_names(old copies, a, b, c)
  }

  split_shared_addresses(edit copies, shared)
}
