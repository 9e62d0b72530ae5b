// Works out who sent each message, where that takes more than the message's own header.
import ./response { Fingerprint, Response, Sender }

// It's more than two, since people spell their own name in more than one way.
const min_shared_names = 3

// What the copies of a message have in common, even if a distribution list gave some a Reply-To.
type Origin { address: Text, name: Text, fingerprint: Fingerprint }

fn origin_of(sent: Response) -> Origin {
  Origin { address: sent.sender.address, name: sent.name, fingerprint: sent.fingerprint() }
}

fn has_reply_to(sent: Response) -> Bool { not sent.sender.reply_to.is_empty() }

// Gives a copy that gained a Reply-To the sender of one that didn't. Copies with different
// Reply-Tos are left alone, since a site may use one name and ID for everyone.
fn drop_gained_reply_tos(edit copies: [Response]) {
  var originals = Map<Origin, (Sender, Text)>(), reply_tos = Map<Origin, Set<Text>>()
  for sent in copies {
    if has_reply_to(sent) {
      reply_tos.get_or_insert(origin_of(sent), Set()).add(sent.sender.reply_to)
    } else {
      _ = originals.get_or_insert(origin_of(sent), (sent.sender, sent.author))
    }
  }

  for edit sent in copies {
    if not has_reply_to(sent) { continue }
    origin = origin_of(sent)
    (sender, author) = originals.get(origin) else continue
    if reply_tos.get(origin) is some(used) and used.size == 1 {
      sent.sender = sender
      sent.author = author
    }
  }
}

fn names_by_sender(copies: [Response]) -> Map<Sender, Set<Text>> {
  var names = Map<Sender, Set<Text>>()
  for sent in copies {
    if not sent.name.is_empty() { names.get_or_insert(sent.sender, Set()).add(sent.name) }
  }

  names
}

// Makes each name at a shared address a sender of its own, and its nameless messages one more.
fn split_shared_addresses(edit copies: [Response]) {
  names = names_by_sender(copies)
  for edit sent in copies {
    is_shared = names.get(sent.sender) is some(used) and used.size >= min_shared_names
    if is_shared { sent.sender.name = sent.name }
  }
}

// Takes every copy in the run, each with the sender that its own header gives.
pub fn settle_senders(edit copies: [Response]) {
  // This comes first, so that a relayed copy's name counts toward the address that it was sent
  // from.
  drop_gained_reply_tos(edit copies)
  split_shared_addresses(edit copies)
}
