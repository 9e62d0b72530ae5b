// Finds groups of people whose responses share much the same text.
import ./byline { Sender }
import ./corpus { Corpus, MinSenders, Phrase }

// Only the phrases that enough people used, so that a long personal story doesn't set its writer
// apart from the others who sent the same letter.
type SharedText {
  phrases: List<List<Phrase>>,     // for each response, rarest first and without repeats
  users: Map<Phrase, List<Size>>,  // the responses that have each phrase
}

fn SharedText.new(corpus: Corpus, min_senders: MinSenders) -> SharedText {
  counts = corpus.sender_counts()
  var shared = SharedText { phrases: [], users: Map() }
  for at, used in corpus.phrases {
    var phrases = used.filter(phrase => counts[phrase] >= min_senders)
    phrases.sort_by(phrase => (counts[phrase], phrase))
    phrases.dedup()
    for phrase in phrases { shared.users.get_or_insert(phrase, []).push(at) }
    shared.phrases.push(phrases)
  }

  shared
}

// Returns the responses that aren't taken and are like the seed. Two are alike if each has at
// least two thirds of the other's shared phrases.
fn SharedText.alike(self, seed: Size, is_taken: [Bool]) -> List<Size> {
  // A response that lacks all of these lacks over a third, so the rest needn't be looked up.
  rarest = @phrases[seed].first_items(@phrases[seed].size / 3 + 1)
  var candidates = Set<Size>()
  for phrase in rarest {
    users = @users.get(phrase) else panic("the seed has this phrase")
    for user in users {
      if not is_taken[user] { candidates.add(user) }
    }
  }

  wanted = Set.of(@phrases[seed])
  candidates.keys().sorted().filter(other => {
    common = @phrases[other].count(phrase => wanted.has(phrase))
    3 * common >= 2 * max(wanted.size, @phrases[other].size)
  })
}

pub spec fn has_one_from_each(cluster: [Size], corpus: Corpus) -> Bool {
  (every member in cluster { member < corpus.writings.size })
    and cluster.all_distinct(member => corpus.writings[member].sender)
}

fn one_from_each(members: [Size], corpus: Corpus) -> List<Size> {
  claim has_one_from_each(result, corpus)

  var by_sender = Map<Sender, Size>()
  for member in members {
    invariant every sender, kept in by_sender { corpus.writings.get(kept)?.sender == sender }

    by_sender[corpus.writings[member].sender] = member
  }

  by_sender.values()
}

// Returns the clusters, largest first. Each lists one response from each of its senders.
pub fn find(corpus: Corpus, min_senders: MinSenders) -> List<List<Size>> {
  claim every cluster in result {
    cluster.size >= min_senders and has_one_from_each(cluster, corpus)
  }

  shared = SharedText.new(corpus, min_senders)
  var clusters = List<List<Size>>(), is_taken = List.filled(corpus.writings.size, false)
  for seed in 0..corpus.writings.size {
    if is_taken[seed] { continue }
    members = shared.alike(seed, is_taken)
    voters = one_from_each(members, corpus)
    if voters.size < min_senders { continue }

    for member in members { is_taken[member] = true }
    clusters.push(voters)
  }

  clusters.sorted_by(cluster => -cluster.size)
}
