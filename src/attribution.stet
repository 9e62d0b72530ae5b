// Works out who sent each copy, where that takes more than its own header. A list on the way may
// have replaced or added a Reply-To, and several people may share an address.
part proofs/attribution

import ./byline { Byline, Sender }
import ./response { Fingerprint, Response }

// It's more than two, since people spell their own name in more than one way.
const min_shared_names = 3

// What the copies of a message have in common, even if a list changed the Reply-To of some.
type Origin { address: Text, name: Text, fingerprint: Fingerprint }

fn origin_of(sent: Response) -> Origin {
  Origin { address: sent.sender.address, name: sent.name, fingerprint: sent.fingerprint() }
}

fn has_reply_to(sent: Response) -> Bool { not sent.sender.reply_to.is_empty() }

fn may_have_lost_reply_to(sent: Response) -> Bool { sent.is_from_list and not has_reply_to(sent) }

// The two ways in which a copy takes the byline of another copy of its message. A named list may
// have replaced its Reply-To, which is then restored, or any list may have added one to drop.
type Repair = restore | drop

// Whether the copy may need it.
fn Repair.is_for(self, sent: Response) -> Bool {
  match self {
    :restore => may_have_lost_reply_to(sent)
    :drop => has_reply_to(sent)
  }
}

// Whether others may take this copy's byline.
fn Repair.can_use(self, sent: Response) -> Bool {
  match self {
    :restore => not sent.is_from_list and has_reply_to(sent)
    :drop => not has_reply_to(sent)
  }
}

// Whether it's one of the copies that all have to have the same Reply-To. Otherwise the message is
// left alone, since a site may use one name and ID for everyone.
fn Repair.must_agree(self, sent: Response) -> Bool {
  match self {
    :restore => not sent.is_from_list
    :drop => has_reply_to(sent)
  }
}

// Returns the byline to use for each message. If there are several, it takes the one that sorts
// first, since the one that's read first depends on the mailboxes' order.
fn Repair.bylines(self, copies: [Response]) -> Map<Origin, Byline> {
  claim every origin, chosen in result {
    any sent in copies {
      origin_of(sent) == origin and @can_use(sent) and chosen == sent.byline()
    }
  }

  claim every sent in copies {
    if @can_use(sent) {
      result.get(origin_of(sent)) is some(chosen) and chosen <= sent.byline()
    }
  }

  var found = Map<Origin, Byline>()
  for sent in copies {
    if not @can_use(sent) { continue }
    origin = origin_of(sent)
    if found.get(origin) is some(known) and known <= sent.byline() { continue }
    found[origin] = sent.byline()
  }

  found
}

spec fn is_disputed(repair: Repair, copies: [Response], origin: Origin) -> Bool {
  any first in copies {
    any second in copies {
      origin_of(first) == origin
        and origin_of(second) == origin
        and repair.must_agree(first)
        and repair.must_agree(second)
        and first.sender.reply_to != second.sender.reply_to
    }
  }
}

// Returns the messages whose copies don't agree on a Reply-To.
fn Repair.disputes(self, copies: [Response]) -> Set<Origin> {
  claim every origin: Origin { result.has(origin) == is_disputed(self, copies, origin) }

  var firsts = Map<Origin, Text>(), found = Set<Origin>()
  for at, sent in copies {
    invariant every origin, first in firsts {
      any seen in copies[..at] {
        origin_of(seen) == origin and @must_agree(seen) and seen.sender.reply_to == first
      }
    }

    invariant every seen in copies[..at] {
      if @must_agree(seen) {
        found.has(origin_of(seen)) or firsts.get(origin_of(seen)) == seen.sender.reply_to
      }
    }

    invariant every origin in found { is_disputed(self, copies, origin) }

    if not @must_agree(sent) { continue }
    origin = origin_of(sent)
    if firsts.get_or_insert(origin, sent.sender.reply_to) != sent.sender.reply_to {
      found.add(origin)
    }
  }

  found
}

fn Repair.apply(self, edit copies: [Response]) {
  claim if self == :restore {
    copies == (old copies).map(sent => restored(old copies, sent))
  }

  claim if self == :drop {
    copies == (old copies).map(sent => unrelayed(old copies, sent))
  }

  claim every at, before in old copies {
    if self == :drop and gained_reply_to(old copies, before) {
      any original in old copies {
        is_original_of(original, before)
          and copies[at] == Response { ..before, sender: original.sender, author: original.author }
      }
    }
  }

  if not copies.any(sent => @is_for(sent)) { return }
  bylines = @bylines(copies)
  if bylines.is_empty() { return }
  disputed = @disputes(copies)
  for edit sent in copies {
    if not @is_for(sent) { continue }
    origin = origin_of(sent)
    if not disputed.has(origin) and bylines.get(origin) is some(chosen) {
      sent.sender = chosen.sender
      sent.author = chosen.author
    }
  }
}

spec fn names_under<K: Equal + Exact>(
  copies: [Response],
  key_of: fn(Response) -> K?,
  key: K,
) -> SpecSet<Text> {
  claim every name: Text {
    result.has(name)
      == any sent in copies { key_of(sent) == key and sent.name == name and name != "" }
  }

  SpecSet.of(copies.filter(sent => key_of(sent) == key and sent.name != "").map(sent => sent.name))
}

// Counts each copy's name under its sender or its address, and returns those that are shared.
fn with_three_names<K: Key + Copy + Owned>(
  copies: [Response],
  key_of: fn(Response) -> K?,
) -> Set<K> {
  claim every key: K {
    result.has(key) == (names_under(copies, key_of, key).size() >= 3)
  }

  var names = Map<K, Set<Text>>()
  for at, sent in copies {
    invariant every key: K {
      every name: Text {
        (names.get(key) is some(used) and used.has(name))
          == names_under(copies[..at], key_of, key).has(name)
      }
    }

    if not sent.name.is_empty() and key_of(sent) is some(key) {
      names.get_or_insert(key, Set()).add(sent.name)
    }
  }

  prove every key, used in names {
    SpecSet.of(used.keys()) == names_under(copies, key_of, key)
  } by {
    prove every name: Text { used.has(name) == names_under(copies, key_of, key).has(name) }
  }

  prove every key, used in names { used.size == names_under(copies, key_of, key).size() }
  prove every key: K {
    names.has(key) or names_under(copies, key_of, key).size() == 0
  }

  names.retain((_, used) => used.size >= min_shared_names)
  Set.of(names.keys())
}

fn shared_senders(copies: [Response]) -> Set<Sender> {
  claim every sender: Sender { result.has(sender) == (names_of(copies, sender).size() >= 3) }

  prove every sender: Sender {
    names_under<Sender>(copies, sent => sent.sender, sender) == names_of(copies, sender)
  }

  with_three_names<Sender>(copies, sent => sent.sender)
}

// Returns the addresses that came with three names, among the copies that have no Reply-To.
fn shared_addresses(copies: [Response]) -> Set<Text> {
  claim every address: Text {
    result.has(address) == (bare_names_at(copies, address).size() >= 3)
  }

  with_three_names(copies, bare_address)
}

fn bare_address(sent: Response) -> Text? {
  if has_reply_to(sent) { none } else { sent.sender.address }
}

// Makes each name at a shared address a sender of its own, and its nameless messages one more.
fn split_shared_addresses(edit copies: [Response], shared: Set<Sender>) {
  claim every at, before in old copies {
    copies[at]
      == if shared.has(before.sender) {
        Response { ..before, sender: Sender { ..before.sender, name: before.name } }
      } else {
        before
      }
  }

  for edit sent in copies {
    if shared.has(sent.sender) { sent.sender.name = sent.name }
  }
}

// Returns the addresses that have a message which came only through a list, and has no Reply-To.
fn stranded_addresses(copies: [Response]) -> Set<Text> {
  claim every address: Text { result.has(address) == has_stranded_copy(copies, address) }

  direct = Set.of(copies.filter_map(sent => if sent.is_from_list { none } else { origin_of(sent) }))
  var found = Set<Text>()
  for at, sent in copies {
    invariant every seen in copies[..at] {
      if is_stranded(copies, seen) { found.has(seen.sender.address) }
    }

    if may_have_lost_reply_to(sent) and not direct.has(origin_of(sent)) {
      found.add(sent.sender.address)
    }
  }

  found
}

// Returns, for each copy, whether it's one of three names that have no Reply-To at an address with
// a stranded message. That may have had the Reply-To that the others get back, and made it shared.
fn doubts(copies: [Response]) -> List<Bool> {
  claim result.size == copies.size
    and every at, sent in copies { result[at] == is_in_doubt(copies, sent) }

  shared = shared_addresses(copies)
  stranded = stranded_addresses(copies)
  copies.map(
    sent => not has_reply_to(sent)
      and stranded.has(sent.sender.address)
      and shared.has(sent.sender.address)
  )
}

// Gives a copy back the Reply-To that a named list replaced, if the message also came directly.
fn restore_reply_tos(edit copies: [Response]) {
  claim copies == with_lists_undone(old copies)

  // Nothing changes but who a copy is credited to, and that's still someone at its address.
  claim every at, before in old copies {
    copies[at] == Response { ..before, sender: copies[at].sender, author: copies[at].author }
      and copies[at].sender.address == before.sender.address
  }

  if not copies.any(sent => may_have_lost_reply_to(sent)) { return }
  in_doubt = doubts(copies)
  Repair.restore.apply(edit copies)

  // Three people mustn't become two because only some of them got their Reply-To back.
  var shared = Set<Sender>()
  for at, sent in copies {
    invariant every sender in shared { stays_shared(old copies, sender) }
    invariant every done in 0..at { not in_doubt[done] or shared.has(copies[done].sender) }

    if in_doubt[at] { shared.add(sent.sender) }
  }

  split_shared_addresses(edit copies, shared)
}

// Takes every copy in the run, each with the byline that its own header gives, and gives each the
// sender that it's counted under.
pub fn settle_senders(edit copies: [Response]) {
  claim copies == settled(old copies)

  // The rest go by the Reply-To that a copy gets back, if it came through a named list.
  spec read_in = with_lists_undone(old copies)

  // Nothing else changes but who a copy is credited to, and that's still someone at its address.
  claim every at, before in read_in {
    copies[at] == Response { ..before, sender: copies[at].sender, author: copies[at].author }
      and copies[at].sender.address == before.sender.address
  }

  // Its author is still one that came with its name.
  claim every sent in copies {
    any before in read_in { before.name == sent.name and before.author == sent.author }
  }

  // Two copies with the same header get the same sender, and so do one person's other messages.
  claim every i, a in read_in {
    every j, b in read_in {
      if are_one_person(read_in, a, b) { copies[i].sender == copies[j].sender }
    }
  }

  // A relayed copy ends up with the same sender as its original, even at a shared address.
  claim every at, before in read_in {
    if gained_reply_to(read_in, before) {
      any other, original in read_in {
        is_original_of(original, before) and copies[at].sender == copies[other].sender
      }
    }
  }

  // Any two of three people at one address stay apart, unless both are counted without its
  // Reply-To.
  claim every i, a in read_in {
    every j, b in read_in {
      every c in read_in {
        if are_three_people(a, b, c)
            and not (gained_reply_to(read_in, a) and gained_reply_to(read_in, b)) {
          copies[i].sender != copies[j].sender
        }
      }
    }
  }

  restore_reply_tos(edit copies)

  // Names are counted before a gained Reply-To is dropped, so a relayed copy's counts with it, and
  // its original's without.
  shared = shared_senders(copies)
  Repair.drop.apply(edit copies)
  prove every i, a in read_in {
    every j, b in read_in {
      if are_one_person(read_in, a, b) {
        copies[i].sender == copies[j].sender and copies[i].name == copies[j].name
      }
    }
  } by {
    one_person_stays_one(read_in, a, b)
  }

  prove every a in read_in {
    every b in read_in {
      every c in read_in {
        if are_three_people(a, b, c) { shared.has(a.sender) }
      }
    }
  } by {
    three_people_make_three_names(read_in, a, b, c)
  }

  split_shared_addresses(edit copies, shared)
}
