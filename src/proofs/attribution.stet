// The rules for senders as the claims state them, and the proof that who sent each copy doesn't
// depend on the order in which they're read.
part of attribution

spec fn is_direct_copy(sent: Response, origin: Origin) -> Bool {
  not sent.is_from_list and origin_of(sent) == origin
}

// Whether it's a direct copy with the Reply-To that they all have. Of several, it's the one that
// sorts first, since the one that's read first depends on the mailboxes' order.
spec fn is_model(copies: [Response], direct: Response, origin: Origin) -> Bool {
  is_direct_copy(direct, origin) and has_reply_to(direct) and every other in copies {
    if is_direct_copy(other, origin) {
      other.sender.reply_to == direct.sender.reply_to
        and (direct.sender, direct.author) <= (other.sender, other.author)
    }
  }
}

spec fn restored(copies: [Response], sent: Response) -> Response {
  if may_have_lost_reply_to(sent)
      and copies.first_where(other => is_model(copies, other, origin_of(sent))) is some(direct) {
    Response { ..sent, sender: direct.sender, author: direct.author }
  } else {
    sent
  }
}

spec fn is_stranded(copies: [Response], sent: Response) -> Bool {
  may_have_lost_reply_to(sent)
    and not any other in copies { is_direct_copy(other, origin_of(sent)) }
}

spec fn has_stranded_copy(copies: [Response], address: Text) -> Bool {
  any sent in copies { sent.sender.address == address and is_stranded(copies, sent) }
}

// The names that came from an address with no Reply-To.
spec fn bare_names_at(copies: [Response], address: Text) -> SpecSet<Text> {
  SpecSet.of(
    copies
      .filter(sent => not has_reply_to(sent) and sent.sender.address == address and sent.name != "")
      .map(sent => sent.name)
  )
}

spec fn is_in_doubt(copies: [Response], sent: Response) -> Bool {
  not has_reply_to(sent)
    and has_stranded_copy(copies, sent.sender.address)
    and bare_names_at(copies, sent.sender.address).size() >= 3
}

spec fn stays_shared(copies: [Response], sender: Sender) -> Bool {
  any sent in copies {
    is_in_doubt(copies, sent) and restored(copies, sent).sender == sender
  }
}

spec fn as_counted(copies: [Response], sent: Response) -> Response {
  whole = restored(copies, sent)
  if not stays_shared(copies, whole.sender) { return whole }
  Response { ..whole, sender: Sender { ..whole.sender, name: whole.name } }
}

// The copies, with the Reply-Tos that named lists replaced.
pub spec fn with_lists_undone(copies: [Response]) -> List<Response> {
  opaque

  claim result.size == copies.size

  copies.map(sent => as_counted(copies, sent))
}

pub spec fn is_original_of(original: Response, sent: Response) -> Bool {
  origin_of(original) == origin_of(sent) and not has_reply_to(original)
}

spec fn has_several_reply_tos(copies: [Response], origin: Origin) -> Bool {
  any first in copies {
    any second in copies {
      origin_of(first) == origin
        and origin_of(second) == origin
        and has_reply_to(first)
        and has_reply_to(second)
        and first.sender.reply_to != second.sender.reply_to
    }
  }
}

pub spec fn gained_reply_to(copies: [Response], sent: Response) -> Bool {
  has_reply_to(sent)
    and not has_several_reply_tos(copies, origin_of(sent))
    and any original in copies { is_original_of(original, sent) }
}

spec fn is_chosen_original(copies: [Response], original: Response, sent: Response) -> Bool {
  is_original_of(original, sent) and every other in copies {
    if is_original_of(other, sent) {
      (original.sender, original.author) <= (other.sender, other.author)
    }
  }
}

spec fn unrelayed(copies: [Response], sent: Response) -> Response {
  if gained_reply_to(copies, sent)
      and copies.first_where(other => is_chosen_original(copies, other, sent)) is some(original) {
    Response { ..sent, sender: original.sender, author: original.author }
  } else {
    sent
  }
}

spec fn names_of(copies: [Response], sender: Sender) -> SpecSet<Text> {
  SpecSet.of(
    copies.filter(sent => sent.sender == sender and sent.name != "").map(sent => sent.name)
  )
}

spec fn named(copies: [Response], sent: Response) -> Response {
  if names_of(copies, sent.sender).size() >= 3 {
    Response { ..sent, sender: Sender { ..sent.sender, name: sent.name } }
  } else {
    sent
  }
}

spec fn told_apart(copies: [Response]) -> List<Response> {
  copies.map(sent => named(copies, unrelayed(copies, sent)))
}

pub spec fn settled(copies: [Response]) -> List<Response> { told_apart(with_lists_undone(copies)) }

pub spec fn are_three_people(a: Response, b: Response, c: Response) -> Bool {
  a.sender == b.sender
    and b.sender == c.sender
    and a.name != b.name
    and b.name != c.name
    and a.name != c.name
    and a.name != ""
    and b.name != ""
    and c.name != ""
}

// A relayed copy only counts if it's of the same message, as its Reply-To isn't really its
// sender's.
pub spec fn are_one_person(copies: [Response], a: Response, b: Response) -> Bool {
  a.sender == b.sender
    and a.name == b.name
    and (a.fingerprint() == b.fingerprint()
      or not (gained_reply_to(copies, a) or gained_reply_to(copies, b)))
}

proof fn three_people_make_three_names(copies: [Response], a: Response, b: Response, c: Response) {
  claim if copies.has(a) and copies.has(b) and copies.has(c) and are_three_people(a, b, c) {
    names_of(copies, a.sender).size() >= 3
  }

  if copies.has(a) and copies.has(b) and copies.has(c) and are_three_people(a, b, c) {
    spec names = names_of(copies, a.sender)
    prove names.without(a.name).without(b.name).without(c.name).size() == names.size() - 3
  }
}

proof fn one_person_stays_one(copies: [Response], a: Response, b: Response) {
  require are_one_person(copies, a, b)
  claim unrelayed(copies, a).sender == unrelayed(copies, b).sender

  if a.fingerprint() == b.fingerprint() {
    prove origin_of(a) == origin_of(b)
    prove gained_reply_to(copies, a) == gained_reply_to(copies, b)
    prove every other in copies {
      is_chosen_original(copies, other, a) == is_chosen_original(copies, other, b)
    }
  }
}

proof fn doubt_ignores_order(first: [Response], second: [Response], sent: Response) {
  require is_permutation(first, second)
  claim is_in_doubt(first, sent) == is_in_doubt(second, sent)

  permutation_has_same_items(first, second)
  prove every name: Text {
    bare_names_at(first, sent.sender.address).has(name)
      == bare_names_at(second, sent.sender.address).has(name)
  }

  prove bare_names_at(first, sent.sender.address) == bare_names_at(second, sent.sender.address)
}

proof fn restoring_ignores_order(first: [Response], second: [Response]) {
  require is_permutation(first, second)
  claim is_permutation(with_lists_undone(first), with_lists_undone(second))

  permutation_has_same_items(first, second)
  prove every sent in second { restored(first, sent) == restored(second, sent) } by {
    prove every other in first + second {
      is_model(first, other, origin_of(sent)) == is_model(second, other, origin_of(sent))
    }
  }

  prove every sent in second { is_in_doubt(first, sent) == is_in_doubt(second, sent) } by {
    doubt_ignores_order(first, second, sent)
  }

  prove every sender: Sender { stays_shared(first, sender) == stays_shared(second, sender) }
  prove second.map(sent => as_counted(second, sent)) == second.map(sent => as_counted(first, sent))
}

proof fn unrelaying_ignores_order(first: [Response], second: [Response], sent: Response) {
  require is_permutation(first, second)
  claim unrelayed(first, sent) == unrelayed(second, sent)

  permutation_has_same_items(first, second)
  prove has_several_reply_tos(first, origin_of(sent))
    == has_several_reply_tos(second, origin_of(sent))
  prove gained_reply_to(first, sent) == gained_reply_to(second, sent)
  prove every other in first + second {
    is_chosen_original(first, other, sent) == is_chosen_original(second, other, sent)
  }
}

proof fn naming_ignores_order(first: [Response], second: [Response], sent: Response) {
  require is_permutation(first, second)
  claim names_of(first, sent.sender) == names_of(second, sent.sender)
  claim named(first, sent) == named(second, sent)

  permutation_has_same_items(first, second)
  prove every name: Text {
    names_of(first, sent.sender).has(name)
      == first.any(other => other.sender == sent.sender and other.name == name and name != "")
  }

  prove every name: Text {
    names_of(second, sent.sender).has(name)
      == second.any(other => other.sender == sent.sender and other.name == name and name != "")
  }
}

proof fn telling_apart_ignores_order(first: [Response], second: [Response]) {
  require is_permutation(first, second)
  claim is_permutation(told_apart(first), told_apart(second))

  prove every sent in second {
    named(first, unrelayed(first, sent)) == named(second, unrelayed(second, sent))
  } by {
    unrelaying_ignores_order(first, second, sent)
    naming_ignores_order(first, second, unrelayed(first, sent))
  }

  prove told_apart(second) == second.map(sent => named(first, unrelayed(first, sent)))
}

pub proof fn settling_ignores_order(first: [Response], second: [Response]) {
  require is_permutation(first, second)
  claim is_permutation(settled(first), settled(second))

  restoring_ignores_order(first, second)
  telling_apart_ignores_order(with_lists_undone(first), with_lists_undone(second))
}
