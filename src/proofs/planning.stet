// The terms of the claims about a plan, and lemmas for them.
part of planning

// Whether each letter that's chosen at all is chosen by two different people.
spec fn has_no_lone_sender(choices: [Size?], writings: [Writing]) -> Bool {
  every at, choice in choices {
    choice is none or any other, same in choices {
      same == choice and writings.get(other)?.sender != writings.get(at)?.sender
    }
  }
}

spec fn is_first_for_two(number: Int, matches: [List<Size>], writings: [Writing]) -> Bool {
  any a, ours in matches {
    any b, theirs in matches {
      ours.first() == number
        and theirs.first() == number
        and writings.get(a)?.sender != writings.get(b)?.sender
    }
  }
}

spec fn chose(choices: [Size?], at: Int, number: Int) -> Bool {
  choices.get(at) is some(some(chosen)) and chosen == number
}

// Returns those of the first `count` responses that chose this letter.
pub spec fn choosers(
  number: Int,
  choices: [Size?],
  writings: [Writing],
  count: Int,
) -> List<Writing> {
  claim every member: Writing {
    result.has(member)
      == any at in 0..count { chose(choices, at, number) and writings.get(at) == member }
  }

  if count <= 0 { return [] }
  before = choosers(number, choices, writings, count - 1)
  if chose(choices, count - 1, number) and writings.get(count - 1) is some(last) {
    before + [last]
  } else {
    before
  }
}

spec fn has_two_senders(writings: [Writing]) -> Bool {
  any a in writings {
    any b in writings { a.sender != b.sender }
  }
}

proof fn choosers_are_two(number: Int, choices: [Size?], writings: [Writing]) {
  require choices.size == writings.size, has_no_lone_sender(choices, writings)

  spec members = choosers(number, choices, writings, writings.size)
  claim members.is_empty() or has_two_senders(members)
  claim every member in members { writings.has(member) }

  prove every at, choice in choices {
    if choice == number { members.has(writings[at]) }
  }
}

// What over half of a campaign's senders wrote was written by at least two.
proof fn what_is_agreed_is_shared(paragraph: Paragraph, members: [Writing], writings: [Writing]) {
  require is_agreed(paragraph, members), members.is_empty() or has_two_senders(members)
  require every member in members { writings.has(member) }
  claim has_only_shared_wording(paragraph.text, writings)

  prove every agreeing: Set<Sender> {
    if 2 * agreeing.size > everyone_in(members).size()
        and (every sender in agreeing { put_there(sender, paragraph, members) }) {
      agreeing.size >= 2
        and agreeing.keys()[0] != agreeing.keys()[1]
        and put_there(agreeing.keys()[0], paragraph, members)
        and put_there(agreeing.keys()[1], paragraph, members)
    }
  }

  prove any a in writings {
    any b in writings {
      a.sender != b.sender
        and a.paragraphs.has(paragraph)
        and b.paragraphs.has(paragraph)
        and not paragraph.is_quoted
    }
  }

  a_common_paragraph_is_shared(paragraph.text, writings)
}

spec fn is_shared_text(text: [Paragraph], writings: [Writing]) -> Bool {
  every paragraph in text { has_only_shared_wording(paragraph.text, writings) }
}

// Whether two people wrote all of the paragraph's wording, as `has_only_shared_wording` means it.
// With questions, that may be in their long answers, read one after another by question.
pub spec fn is_shared(paragraph: Paragraph, writings: [Writing], has_questions: Bool) -> Bool {
  has_only_shared_wording(paragraph.text, writings)
    or (has_questions and any searched: List<Writing> {
      are_long_answers_of(searched, writings) and has_only_shared_wording(paragraph.text, searched)
    })
}

spec fn are_long_answers_of(searched: [Writing], writings: [Writing]) -> Bool {
  every long in searched {
    any whole in writings {
      long.sender == whole.sender and long.paragraphs == answers.long_ones(whole.paragraphs)
    }
  }
}

pub spec fn has_agreed_short_answers(letter: [Paragraph], members: [Writing]) -> Bool {
  every paragraph in letter {
    if is_short(letter, paragraph.question) { is_agreed(paragraph, members) }
  }
}

pub spec fn has_long_answer(writing: Writing) -> Bool {
  any paragraph in writing.paragraphs { not is_short(writing.paragraphs, paragraph.question) }
}

pub spec fn is_by_question(letter: [Paragraph]) -> Bool {
  letter.sorted((a, b) => a.question < b.question)
}

spec fn keeps_short_answers_apart(plan: Plan, writings: [Writing]) -> Bool {
  plan.choices.size == writings.size
    and (every at, choice in plan.choices { choice is none or has_long_answer(writings[at]) })
    and every number, letter in plan.letters {
      is_by_question(letter)
        and has_agreed_short_answers(
          letter,
          choosers(number, plan.choices, writings, writings.size),
        )
    }
}
