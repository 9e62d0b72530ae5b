// Decides what the letters are, and which one each response goes under.
part proofs/planning

import ./answers { is_agreed, is_short, put_there }
import ./byline { Sender }
import ./catalog { Catalog, candidates }
import ./corpus { Corpus, MinSenders }
import ./letter { a_common_paragraph_is_shared, has_only_shared_wording }
import ./placement
import ./prose { Paragraph }
import ./response { Writing }
import ./votes { everyone_in }

// Returns the letter that each response is a copy of, if any. A letter that's left with too few
// senders is withdrawn, and they go to their next best match.
fn choose_letters(corpus: Corpus, catalog: Catalog, min_senders: MinSenders) -> List<Size?> {
  claim result.size == corpus.writings.size
  claim every at, choice in result { choice is none or not corpus.phrases[at].is_empty() }
  claim has_no_lone_sender(result, corpus.writings)

  var matches = corpus.phrases.map(phrases => catalog.matches(phrases))
  for number in reverse 0..catalog.letters.size {
    invariant matches.size == corpus.writings.size
    invariant every at, ranked in matches { ranked.is_empty() or not corpus.phrases[at].is_empty() }
    invariant every ranked in matches {
      every other in ranked {
        other < number or is_first_for_two(other, matches, corpus.writings)
      }
    }

    var chosen_by = Set<Sender>()
    for at, ranked in matches {
      invariant every sender in chosen_by {
        any other, theirs in matches {
          theirs.first() == number and corpus.writings[other].sender == sender
        }
      }

      if ranked.first() == number { chosen_by.add(corpus.writings[at].sender) }
    }

    prove if chosen_by.size >= 2 {
      chosen_by.keys()[0] != chosen_by.keys()[1]
        and is_first_for_two(number, matches, corpus.writings)
    }

    if chosen_by.size >= min_senders { continue }
    spec before = matches
    for edit ranked in matches { ranked.retain(other => other != number) }
    prove every at, ranked in matches { ranked == before[at].filter(other => other != number) }
    prove every at, ranked in before {
      if ranked.first() is some(best) and best != number { matches[at].first() == best }
    }

    prove every other: Int {
      if other != number and is_first_for_two(other, before, corpus.writings) {
        is_first_for_two(other, matches, corpus.writings)
      }
    }
  }

  matches.map(ranked => ranked.first())
}

// The letters' texts, and the number of the one that each response goes under, if any.
pub data Plan { letters: List<List<Paragraph>>, choices: List<Size?> }

fn Plan.without_questions(writings: [Writing], min_senders: MinSenders) -> Plan {
  claim every text in result.letters { is_shared_text(text, writings) }

  corpus = Corpus.new(writings)
  catalog = Catalog.of(candidates(corpus, min_senders))
  letters = catalog.letters.map(letter => letter.paragraphs)
  Plan { letters, choices: choose_letters(corpus, catalog, min_senders) }
}

// Returns the responses that chose each of the letters.
fn members_of(letter_count: Size, choices: [Size?], writings: [Writing]) -> List<List<Writing>> {
  require choices.size == writings.size
  claim result.size == letter_count and every number, found in result {
    found == choosers(number, choices, writings, writings.size)
  }

  var members = List.filled(letter_count, List<Writing>())
  for at, choice in choices {
    if choice is some(number) { members[number].push(writings[at]) }
  }

  members
}

// Takes responses that have no short answers, and returns letters that have none either.
fn Plan.of_long_answers(writings: [Writing], min_senders: MinSenders) -> Plan {
  claim every text in result.letters { is_shared_text(text, writings) }
  claim every text in result.letters {
    every paragraph in text { not is_short(text, paragraph.question) }
  }

  claim result.choices.size == writings.size and has_no_lone_sender(result.choices, writings)
  claim every at, choice in result.choices {
    choice is none or not writings[at].paragraphs.is_empty()
  }

  corpus = Corpus.new(writings)
  var letters = candidates(corpus, min_senders)
    .filter_map(letter => letter.without_short_answers(letter.paragraphs))

  // A letter's senders may vote its paragraphs apart, into short answers. Those then go too, and
  // everyone chooses again.
  loop {
    invariant every letter in letters { is_shared_text(letter.paragraphs, writings) }

    catalog = Catalog.of(letters)
    choices = choose_letters(corpus, catalog, min_senders)
    members = members_of(catalog.letters.size, choices, writings)
    placed = List.filled_by(
      members.size,
      number => placement.placed(catalog.letters[number].paragraphs, members[number]),
    )
    if placed.all(answers.are_all_long) { return Plan { letters: placed, choices } }

    letters.clear()
    for number, letter in catalog.letters {
      if answers.are_all_long(placed[number]) {
        letters.push(letter)
      } else if letter.without_short_answers(placed[number]) is some(rest) {
        letters.push(rest)
      }
    }
  }
}

fn Plan.with_questions(writings: [Writing], min_senders: MinSenders) -> Plan {
  claim every text in result.letters {
    every paragraph in text { is_shared(paragraph, writings, true) }
  }

  claim keeps_short_answers_apart(result, writings)

  long = writings.map(writing => answers.long_ones(writing.paragraphs))

  // The search settles ties by the order of the responses, so short answers mustn't affect that.
  var order = List.filled_by(writings.size, at => at)
  order.sort_by(at => (writings[at].date, writings[at].author, long[at][..], writings[at].sender))
  searched = order.map(at => Writing { ..writings[at], paragraphs: long[at] })
  prove are_long_answers_of(searched, writings)
  prove order.all_distinct(at => at)
  prove every at in 0..writings.size { order.has(at) }
  found = Plan.of_long_answers(searched, min_senders)
  var choices = List<Size?>.filled(writings.size, none)
  for rank, at in order {
    invariant choices.size == writings.size
      and every done in 0..rank { choices[order[done]] == found.choices[done] }

    choices[at] = found.choices[rank]
  }

  prove has_no_lone_sender(choices, writings)
  prove every at, choice in choices { choice is none or has_long_answer(writings[at]) }
  members = members_of(found.letters.size, choices, writings)
  letters = List.filled_by(
    members.size,
    number => answers.completed(found.letters[number], members[number]),
  )
  prove every number, chosen_by in members {
    every paragraph in letters[number] {
      if is_agreed(paragraph, chosen_by) { has_only_shared_wording(paragraph.text, writings) }
    }
  } by {
    choosers_are_two(number, choices, writings)
    what_is_agreed_is_shared(paragraph, chosen_by, writings)
  }

  Plan { letters, choices }
}

pub fn Plan.of(writings: [Writing], min_senders: MinSenders, has_questions: Bool) -> Plan {
  claim every text in result.letters {
    every paragraph in text { is_shared(paragraph, writings, has_questions) }
  }

  claim if has_questions { keeps_short_answers_apart(result, writings) }

  if has_questions {
    Plan.with_questions(writings, min_senders)
  } else {
    Plan.without_questions(writings, min_senders)
  }
}
