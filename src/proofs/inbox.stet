// Proves that a response stands for its copies as they were read, and that what it's grouped by
// doesn't depend on their order.
part of inbox

spec fn is_recredited(after: Response, before: Response) -> Bool {
  after == Response { ..before, sender: after.sender, author: after.author }
    and after.sender.address == before.sender.address
}

proof fn settling_hides_nothing(
  responses: [Response],
  settled: [Response],
  read_in: [Response],
  at: Int,
) {
  require 0 <= at < read_in.size, at < settled.size, is_recredited(settled[at], read_in[at])
  require every sent in settled {
    any before in read_in { before.name == sent.name and before.author == sent.author }
  }

  require any kept in responses {
    identity_of(kept) == identity_of(settled[at])
      and has_all_of(kept, settled[at])
      and gives_name(kept, settled[at], settled)
  }

  claim any kept in responses {
    identity_of(kept) == identity_of(settled[at])
      and stands_for(kept, read_in[at])
      and gives_name(kept, read_in[at], read_in)
  }
}

proof fn a_version_ignores_order(a: Writing, first: [Response], b: Writing, second: [Response]) {
  require is_permutation(first, second), is_version_of(a, first), is_version_of(b, second)
  claim if a.sender == b.sender { a == b }

  prove every ours: List<(Int, [Paragraph])> {
    every theirs: List<(Int, [Paragraph])> {
      if is_ranking_of(ours, first) and is_ranking_of(theirs, second) { ours == theirs }
    }
  } by {
    permutation_sorted(ours, theirs, (x, y) => x < y)
  }
}

proof fn a_message_ignores_order(
  a: [Response],
  first: [Response],
  b: [Response],
  second: [Response],
  kept: Response,
) {
  require is_permutation(first, second),
    is_canonical(a, first),
    is_canonical(b, second),
    a.has(kept)
  claim any other in b {
    identity_of(other) == identity_of(kept) and other.writing() == kept.writing()
  }

  ours = copies_of(identity_of(kept), first)
  theirs = copies_of(identity_of(kept), second)
  prove every other in b {
    if identity_of(other) == identity_of(kept) { kept.writing() == other.writing() }
  } by {
    a_version_ignores_order(kept.writing(), ours, other.writing(), theirs)
  }
}

proof fn sorted_keys_match<T: Exact, K: Ordered + Exact>(a: [T], b: [T], key: fn(T) -> K) {
  require a.sorted((x, y) => key(x) < key(y)), b.sorted((x, y) => key(x) < key(y))
  require is_permutation(a.map(key), b.map(key))
  claim a.map(key) == b.map(key)

  permutation_sorted(a.map(key), b.map(key), (x, y) => x < y)
}

proof fn the_keys_ignore_order(
  a: [Response],
  first: [Response],
  b: [Response],
  second: [Response],
) {
  require is_permutation(first, second), is_canonical(a, first), is_canonical(b, second)
  claim a.map(kept => kept.writing()) == b.map(kept => kept.writing())

  ours = a.map(kept => (identity_of(kept), kept.writing()))
  theirs = b.map(kept => (identity_of(kept), kept.writing()))
  prove every kept in a { theirs.has((identity_of(kept), kept.writing())) } by {
    a_message_ignores_order(a, first, b, second, kept)
  }

  prove every kept in b { ours.has((identity_of(kept), kept.writing())) } by {
    a_message_ignores_order(b, second, a, first, kept)
  }

  prove ours.all_distinct(pair => pair) and theirs.all_distinct(pair => pair)
  prove is_permutation(ours, theirs)
  permutation_map(ours, theirs, pair => pair.1)
  prove ours.map(pair => pair.1) == a.map(kept => kept.writing())
  prove theirs.map(pair => pair.1) == b.map(kept => kept.writing())
  sorted_keys_match(a, b, kept => kept.writing())
}
