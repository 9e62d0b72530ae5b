// Proves that who sent each copy doesn't depend on the order in which they're read.
part of attribution

proof fn unrelaying_ignores_order(first: [Response], second: [Response], sent: Response) {
  require is_permutation(first, second)
  claim unrelayed(first, sent) == unrelayed(second, sent)

  permutation_has_same_items(first, second)
  prove has_several_reply_tos(first, origin_of(sent))
    == has_several_reply_tos(second, origin_of(sent))
  prove gained_reply_to(first, sent) == gained_reply_to(second, sent)
  prove every other in first + second {
    is_chosen_original(first, other, sent) == is_chosen_original(second, other, sent)
  }
}

pub proof fn naming_ignores_order(first: [Response], second: [Response], sent: Response) {
  require is_permutation(first, second)
  claim names_of(first, sent.sender) == names_of(second, sent.sender)
  claim named(first, sent) == named(second, sent)

  permutation_has_same_items(first, second)
  prove every name: Text {
    names_of(first, sent.sender).has(name)
      == first.any(other => other.sender == sent.sender and other.name == name and name != "")
  }

  prove every name: Text {
    names_of(second, sent.sender).has(name)
      == second.any(other => other.sender == sent.sender and other.name == name and name != "")
  }
}

pub proof fn settling_ignores_order(first: [Response], second: [Response]) {
  require is_permutation(first, second)
  claim is_permutation(settled(first), settled(second))

  prove every sent in second {
    named(first, unrelayed(first, sent)) == named(second, unrelayed(second, sent))
  } by {
    unrelaying_ignores_order(first, second, sent)
    naming_ignores_order(first, second, unrelayed(first, sent))
  }

  prove settled(second) == second.map(sent => named(first, unrelayed(first, sent)))
}
