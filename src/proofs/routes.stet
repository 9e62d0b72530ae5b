// Proves that the Reply-Tos that copies get back don't depend on the order in which they're read.
part of routes

proof fn doubt_ignores_order(first: [Response], second: [Response], sent: Response) {
  require is_permutation(first, second)
  claim is_in_doubt(first, sent) == is_in_doubt(second, sent)

  permutation_has_same_items(first, second)
  attribution.naming_ignores_order(
    first.filter(other => not has_reply_to(other)).map(other => by_address(other)),
    second.filter(other => not has_reply_to(other)).map(other => by_address(other)),
    by_address(sent),
  )
}

pub proof fn restoring_ignores_order(first: [Response], second: [Response]) {
  require is_permutation(first, second)
  claim is_permutation(
    first.map(sent => as_counted(first, sent)),
    second.map(sent => as_counted(second, sent)),
  )

  permutation_has_same_items(first, second)
  prove every sent in second { restored(first, sent) == restored(second, sent) } by {
    prove every other in first + second {
      is_model(first, other, origin_of(sent)) == is_model(second, other, origin_of(sent))
    }
  }

  prove every sent in second { is_in_doubt(first, sent) == is_in_doubt(second, sent) } by {
    doubt_ignores_order(first, second, sent)
  }

  prove every sender: Sender { stays_shared(first, sender) == stays_shared(second, sender) }
  prove second.map(sent => as_counted(second, sent)) == second.map(sent => as_counted(first, sent))
}
