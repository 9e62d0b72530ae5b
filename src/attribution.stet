// Works out who sent each message, where that takes more than the message's own header.
import ./response { Response, Sender }

// It's more than two, since people spell their own name in more than one way.
const min_shared_names = 3

fn names_by_sender(copies: [Response]) -> Map<Sender, Set<Text>> {
  var names = Map<Sender, Set<Text>>()
  for sent in copies {
    if not sent.name.is_empty() { names.get_or_insert(sent.sender, Set()).add(sent.name) }
  }

  names
}

// Makes each name at a shared address a sender of its own, and its nameless messages one more.
pub fn split_shared_addresses(edit copies: [Response]) {
  names = names_by_sender(copies)
  for edit sent in copies {
    is_shared = names.get(sent.sender) is some(used) and used.size >= min_shared_names
    if is_shared { sent.sender.name = sent.name }
  }
}
