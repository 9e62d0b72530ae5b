// What follows if over half of a campaign's senders wrote a paragraph.
part of answers

pub spec fn has_two_senders(writings: [Writing]) -> Bool {
  any a in writings {
    any b in writings { a.sender != b.sender }
  }
}

pub proof fn what_is_agreed_is_shared(
  paragraph: Paragraph,
  members: [Writing],
  writings: [Writing],
) {
  require is_agreed(paragraph, members), members.is_empty() or has_two_senders(members)
  require every member in members { writings.has(member) }
  claim has_only_shared_wording(paragraph.text, writings)

  prove every agreeing: Set<Sender> {
    if 2 * agreeing.size > everyone_in(members).size()
        and (every sender in agreeing { put_there(sender, paragraph, members) }) {
      agreeing.size >= 2
        and agreeing.keys()[0] != agreeing.keys()[1]
        and put_there(agreeing.keys()[0], paragraph, members)
        and put_there(agreeing.keys()[1], paragraph, members)
    }
  }

  prove any a in writings {
    any b in writings {
      a.sender != b.sender
        and a.paragraphs.has(paragraph)
        and b.paragraphs.has(paragraph)
        and not paragraph.is_quoted
    }
  }

  a_common_paragraph_is_shared(paragraph.text, writings)
}

pub proof fn agreement_ignores_order(paragraph: Paragraph, first: [Writing], second: [Writing]) {
  require is_permutation(first, second)
  claim if is_agreed(paragraph, first) { is_agreed(paragraph, second) }

  prove everyone_in(first) == everyone_in(second)
}
