// Counts votes among a campaign's responses. Each sender counts once, however often they wrote.
import ./byline { Sender }
import ./response { Writing }

// Gives each item with the number of times that it came before, so that a repeat gets a vote of its
// own. A letter may have a refrain, but someone who pastes it twice mustn't make it longer.
pub fn with_repeats<T: Key + Copy + Owned>(items: [T]) -> List<(T, Int)> {
  claim result.map(numbered => numbered.0) == items

  var seen = Map<T, Int>(), numbered = List<(T, Int)>()
  for item in items {
    numbered.push((item, seen.get(item) else 0))
    seen.increment(item)
  }

  numbered
}

pub spec fn everyone_in(writings: [Writing]) -> SpecSet<Sender> {
  SpecSet.of(writings.map(writing => writing.sender))
}

pub fn sender_count(writings: [Writing]) -> Size {
  claim result == everyone_in(writings).size()

  everyone = Set.of(writings.map(writing => writing.sender))
  prove SpecSet.of(everyone.keys()) == everyone_in(writings)
  everyone.size
}

// Who voted for each choice, and how many senders there were in all.
pub data Tally<T: Key> { voters: Map<T, Set<Sender>>, sender_count: Size }

// A sender votes for each choice that's on the ballot of any of their responses.
pub fn tally<T: Key + Copy + Owned>(
  writings: [Writing],
  ballot: fn(Writing) -> List<T>,
) -> Tally<T> {
  claim result.sender_count == everyone_in(writings).size()
  claim every choice, senders in result.voters {
    every sender in senders {
      any writing in writings { writing.sender == sender and ballot(writing).has(choice) }
    }
  }

  var voters = Map<T, Set<Sender>>()
  for writing in writings {
    for choice in ballot(writing) { voters.get_or_insert(choice, Set()).add(writing.sender) }
  }

  Tally { voters, sender_count: sender_count(writings) }
}

pub fn Tally.is_majority(self, senders: Set<Sender>) -> Bool { 2 * senders.size > @sender_count }
