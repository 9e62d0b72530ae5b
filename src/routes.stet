// Gives a copy back the Reply-To that one of the ministry's own lists replaced, if the message also
// came directly.
part proofs/routes

import ./attribution { Origin, has_reply_to, names_of, origin_of }
import ./byline { Sender }
import ./response { Response }

fn may_have_lost_reply_to(sent: Response) -> Bool { sent.is_from_list and not has_reply_to(sent) }

spec fn is_direct_copy(sent: Response, origin: Origin) -> Bool {
  not sent.is_from_list and origin_of(sent) == origin
}

// Returns the sender and author of each direct copy of each message.
fn direct_bylines(copies: [Response]) -> Map<Origin, List<(Sender, Text)>> {
  claim every origin, bylines in result {
    not bylines.is_empty() and every byline in bylines {
      any sent in copies {
        is_direct_copy(sent, origin) and byline == (sent.sender, sent.author)
      }
    }
  }

  claim every sent in copies {
    sent.is_from_list
      or (result.get(origin_of(sent)) is some(bylines) and bylines.has((sent.sender, sent.author)))
  }

  var found = Map<Origin, List<(Sender, Text)>>()
  for sent in copies {
    if sent.is_from_list { continue }
    found.get_or_insert(origin_of(sent), []).push((sent.sender, sent.author))
  }

  found
}

// Whether it's a direct copy with the Reply-To that they all have. Of several, it's the one that
// sorts first, since the one that's read first depends on the mailboxes' order.
spec fn is_model(copies: [Response], direct: Response, origin: Origin) -> Bool {
  is_direct_copy(direct, origin) and has_reply_to(direct) and every other in copies {
    if is_direct_copy(other, origin) {
      other.sender.reply_to == direct.sender.reply_to
        and (direct.sender, direct.author) <= (other.sender, other.author)
    }
  }
}

spec fn restored(copies: [Response], sent: Response) -> Response {
  if may_have_lost_reply_to(sent)
      and copies.first_where(other => is_model(copies, other, origin_of(sent))) is some(direct) {
    Response { ..sent, sender: direct.sender, author: direct.author }
  } else {
    sent
  }
}

// Returns the byline for each message whose direct copies all have the same Reply-To.
fn agreed_bylines(copies: [Response]) -> Map<Origin, (Sender, Text)> {
  claim every origin, byline in result {
    any direct in copies {
      is_model(copies, direct, origin) and byline == (direct.sender, direct.author)
    }
  }

  claim every direct in copies {
    if is_model(copies, direct, origin_of(direct)) { result.has(origin_of(direct)) }
  }

  var agreed = Map<Origin, (Sender, Text)>()
  by_origin = direct_bylines(copies)
  for origin, bylines in by_origin {
    invariant every direct in copies {
      if is_model(copies, direct, origin_of(direct)) {
        agreed.has(origin_of(direct)) or _rest.has(origin_of(direct))
      }
    }

    first = bylines.min() else continue
    reply_to = first.0.reply_to
    if not reply_to.is_empty() and bylines.all(other => other.0.reply_to == reply_to) {
      agreed[origin] = first
    }
  }

  agreed
}

// Returns the addresses that have a message which came only through a list, and has no Reply-To.
fn stranded_addresses(copies: [Response]) -> Set<Text> {
  claim every address: Text { result.has(address) == has_stranded_copy(copies, address) }

  direct = direct_bylines(copies)
  var found = Set<Text>()
  for at, sent in copies {
    invariant every address in found { has_stranded_copy(copies, address) }
    invariant every seen in copies[..at] {
      if is_stranded(copies, seen) { found.has(seen.sender.address) }
    }

    if may_have_lost_reply_to(sent) and not direct.has(origin_of(sent)) {
      found.add(sent.sender.address)
    }
  }

  found
}

spec fn is_stranded(copies: [Response], sent: Response) -> Bool {
  may_have_lost_reply_to(sent)
    and not any other in copies { is_direct_copy(other, origin_of(sent)) }
}

spec fn has_stranded_copy(copies: [Response], address: Text) -> Bool {
  any sent in copies { sent.sender.address == address and is_stranded(copies, sent) }
}

// Returns just the address and the name of a copy, so that names can be counted by address.
fn by_address(sent: Response) -> Response {
  Response { sender: Sender { address: sent.sender.address }, name: sent.name, paragraphs: [] }
}

spec fn is_in_doubt(copies: [Response], sent: Response) -> Bool {
  bare = copies.filter(other => not has_reply_to(other)).map(other => by_address(other))
  not has_reply_to(sent)
    and has_stranded_copy(copies, sent.sender.address)
    and names_of(bare, by_address(sent).sender).size() >= 3
}

// Returns, for each copy, whether it's one of three names that have no Reply-To at an address with
// a stranded message. That may have had the Reply-To that the others get back, and made it shared.
fn doubts(copies: [Response]) -> List<Bool> {
  claim result.size == copies.size
    and every at, sent in copies { result[at] == is_in_doubt(copies, sent) }

  bare = copies.filter_map(sent => if has_reply_to(sent) { none } else { by_address(sent) })
  prove bare == copies.filter(other => not has_reply_to(other)).map(other => by_address(other))
  shared = attribution.shared_senders(bare)
  stranded = stranded_addresses(copies)
  copies.map(
    sent => not has_reply_to(sent)
      and stranded.has(sent.sender.address)
      and shared.has(by_address(sent).sender)
  )
}

fn take_direct_bylines(edit copies: [Response]) {
  claim copies == (old copies).map(sent => restored(old copies, sent))

  bylines = agreed_bylines(copies)
  for edit sent in copies {
    if may_have_lost_reply_to(sent) and bylines.get(origin_of(sent)) is some((sender, author)) {
      sent.sender = sender
      sent.author = author
    }
  }
}

spec fn stays_shared(copies: [Response], sender: Sender) -> Bool {
  any sent in copies {
    is_in_doubt(copies, sent) and restored(copies, sent).sender == sender
  }
}

spec fn as_counted(copies: [Response], sent: Response) -> Response {
  whole = restored(copies, sent)
  if not stays_shared(copies, whole.sender) { return whole }
  Response { ..whole, sender: Sender { ..whole.sender, name: whole.name } }
}

// Takes every copy in the run, each with the sender that its own header gives.
pub fn restore_reply_tos(edit copies: [Response]) {
  claim copies == (old copies).map(sent => as_counted(old copies, sent))

  // Nothing changes but who a copy is credited to, and that's still someone at its address.
  claim every at, before in old copies {
    copies[at] == Response { ..before, sender: copies[at].sender, author: copies[at].author }
      and copies[at].sender.address == before.sender.address
  }

  if not copies.any(sent => may_have_lost_reply_to(sent)) { return }
  in_doubt = doubts(copies)
  take_direct_bylines(edit copies)

  // Three people mustn't become two because only some of them got their Reply-To back.
  var shared = Set<Sender>()
  for at, sent in copies {
    invariant every sender in shared { stays_shared(old copies, sender) }
    invariant every done in 0..at { not in_doubt[done] or shared.has(copies[done].sender) }

    if in_doubt[at] { shared.add(sent.sender) }
  }

  attribution.split_shared_addresses(edit copies, shared)
}
