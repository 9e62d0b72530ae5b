// Proves that who sent each copy doesn't depend on the order in which they're read.
part of attribution

proof fn unrelaying_ignores_order(first: [Response], second: [Response], sent: Response) {
  require is_permutation(first, second)
  claim unrelayed(first, sent) == unrelayed(second, sent)

  permutation_has_same_items(first, second)
  prove has_several_reply_tos(first, origin_of(sent))
    == has_several_reply_tos(second, origin_of(sent))
  prove gained_reply_to(first, sent) == gained_reply_to(second, sent)
  prove every other in first + second {
    is_chosen_original(first, other, sent) == is_chosen_original(second, other, sent)
  }
}

proof fn naming_ignores_order(first: [Response], second: [Response], sent: Response) {
  require is_permutation(first, second)
  claim named(first, sent) == named(second, sent)

  permutation_has_same_items(first, second)
  prove every name: Text {
    names_of(first, sent.sender).has(name)
      == first.any(other => other.sender == sent.sender and other.name == name and name != "")
  }

  prove every name: Text {
    names_of(second, sent.sender).has(name)
      == second.any(other => other.sender == sent.sender and other.name == name and name != "")
  }

  prove names_of(first, sent.sender) == names_of(second, sent.sender)
}

pub proof fn settling_ignores_order(first: [Response], second: [Response]) {
  require is_permutation(first, second)
  claim is_permutation(settled(first), settled(second))

  a = first.map(sent => unrelayed(first, sent))
  b = second.map(sent => unrelayed(second, sent))
  prove every sent in second { unrelayed(first, sent) == unrelayed(second, sent) } by {
    unrelaying_ignores_order(first, second, sent)
  }

  prove b == second.map(sent => unrelayed(first, sent))
  prove every sent in b { named(a, sent) == named(b, sent) } by { naming_ignores_order(a, b, sent) }
  permutation_map(a, b, sent => named(a, sent))
  prove settled(second) == b.map(sent => named(a, sent))
}
