// Gives a copy back the Reply-To that one of the ministry's own lists replaced, if the message also
// came directly.
import ./attribution { Origin, has_reply_to, origin_of }
import ./response { Response, Sender }

fn may_have_lost_reply_to(sent: Response) -> Bool { sent.is_from_list and not has_reply_to(sent) }

spec fn is_direct_copy(sent: Response, origin: Origin) -> Bool {
  not sent.is_from_list and origin_of(sent) == origin
}

// Returns the sender and author of each direct copy of each message.
fn direct_bylines(copies: [Response]) -> Map<Origin, List<(Sender, Text)>> {
  claim every origin, bylines in result {
    not bylines.is_empty() and every byline in bylines {
      any sent in copies {
        is_direct_copy(sent, origin) and byline == (sent.sender, sent.author)
      }
    }
  }

  claim every sent in copies {
    sent.is_from_list
      or (result.get(origin_of(sent)) is some(bylines) and bylines.has((sent.sender, sent.author)))
  }

  var found = Map<Origin, List<(Sender, Text)>>()
  for sent in copies {
    if sent.is_from_list { continue }
    found.get_or_insert(origin_of(sent), []).push((sent.sender, sent.author))
  }

  found
}

// Whether it's a direct copy with the Reply-To that they all have. Of several, it's the one that
// sorts first, since the one that's read first depends on the mailboxes' order.
spec fn is_model(copies: [Response], direct: Response, origin: Origin) -> Bool {
  is_direct_copy(direct, origin) and has_reply_to(direct) and every other in copies {
    if is_direct_copy(other, origin) {
      other.sender.reply_to == direct.sender.reply_to
        and (direct.sender, direct.author) <= (other.sender, other.author)
    }
  }
}

spec fn restored(copies: [Response], sent: Response) -> Response {
  if may_have_lost_reply_to(sent)
      and copies.first_where(other => is_model(copies, other, origin_of(sent))) is some(direct) {
    Response { ..sent, sender: direct.sender, author: direct.author }
  } else {
    sent
  }
}

// Returns the byline for each message whose direct copies all have the same Reply-To.
fn agreed_bylines(copies: [Response]) -> Map<Origin, (Sender, Text)> {
  claim every origin, byline in result {
    any direct in copies {
      is_model(copies, direct, origin) and byline == (direct.sender, direct.author)
    }
  }

  claim every direct in copies {
    if is_model(copies, direct, origin_of(direct)) { result.has(origin_of(direct)) }
  }

  var agreed = Map<Origin, (Sender, Text)>()
  by_origin = direct_bylines(copies)
  for origin, bylines in by_origin {
    invariant every direct in copies {
      if is_model(copies, direct, origin_of(direct)) {
        agreed.has(origin_of(direct)) or _rest.has(origin_of(direct))
      }
    }

    first = bylines.min() else continue
    reply_to = first.0.reply_to
    if not reply_to.is_empty() and bylines.all(other => other.0.reply_to == reply_to) {
      agreed[origin] = first
    }
  }

  agreed
}

// Takes every copy in the run, each with the sender that its own header gives.
pub fn restore_reply_tos(edit copies: [Response]) {
  claim copies == (old copies).map(sent => restored(old copies, sent))

  if not copies.any(sent => may_have_lost_reply_to(sent)) { return }
  bylines = agreed_bylines(copies)
  for edit sent in copies {
    if may_have_lost_reply_to(sent) and bylines.get(origin_of(sent)) is some((sender, author)) {
      sent.sender = sender
      sent.author = author
    }
  }
}

pub proof fn restoring_ignores_order(first: [Response], second: [Response]) {
  require is_permutation(first, second)
  claim is_permutation(
    first.map(sent => restored(first, sent)),
    second.map(sent => restored(second, sent)),
  )

  permutation_has_same_items(first, second)
  prove every sent in second { restored(first, sent) == restored(second, sent) } by {
    prove every other in first + second {
      is_model(first, other, origin_of(sent)) == is_model(second, other, origin_of(sent))
    }
  }

  prove second.map(sent => restored(second, sent)) == second.map(sent => restored(first, sent))
}
