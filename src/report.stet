// The table as text, for a terminal: the counts first, and then a section for each campaign.
import printf
import unicode

import ./grouping { Grouping }
import ./lemmas
import ./prose { Paragraph, Question, no_question }
import ./response { Response, senders }
import ./turnout { Turnout }
import ./wording { Finding, findings }

const label_columns = 13
const text_columns = 67
const opening_columns = 48

// A sender's text mustn't be able to control the analyst's terminal.
fn printable(text: Str) -> Text {
  spec before = text.chars.remaining()
  spec after = result.chars.remaining()
  claim after.size == before.size
    and every at, char in before { after[at] == char or char.is_unsafe_to_print() }
  claim every byte in result.bytes { byte >= ' ' and byte != 127 }

  printf.replace_control_chars(text)
}

fn opening(text: Str) -> Text { unicode.truncate(printable(text), opening_columns) }

fn count_row(name: Str, responses: [Response], letter: [Paragraph]) -> List<Text> {
  [name, "{senders(responses).size}", "{responses.size}", opening(prose.texts(letter).join(" "))]
}

fn question_overview(turnouts: [Turnout]) -> Text {
  if turnouts.is_empty() { return "" }
  var rows: List<List<Text>> = [["Question", "Senders", "Responses", "Wording"]]
  for at, turnout in turnouts {
    rows.push(["{at + 1}", "{turnout.senders}", "{turnout.responses}", opening(turnout.wording)])
  }

  "\n" + unicode.format_table(rows, [:left, :right, :right, :left])
}

fn overview(grouping: Grouping, turnouts: [Turnout]) -> Text {
  var rows: List<List<Text>> = [["Campaign", "Senders", "Responses", "Letter"]]
  for at, campaign in grouping.campaigns {
    rows.push(count_row("{at + 1}", campaign.responses, campaign.letter))
  }

  rows.push(count_row("individual", grouping.individuals, []))
  unicode.format_table(rows, [:left, :right, :right, :left]) + question_overview(turnouts)
}

fn spaces(count: Int) -> Text {
  claim result.size == max(count, 0) and every byte in result.bytes { byte == ' ' }

  " ".repeat(count)
}

// Wraps the text beside its label. unicode/wrapping isn't used, since it has no proof.
fn row(label: Str, text: Str) -> Text {
  claim result.word_list() == label.word_list() + printable(text).word_list()

  shown = printable(text)
  words = shown.words().list()
  var out = "  {label}", used = 0
  for at, word in words {
    invariant out.word_list() == label.word_list() + words[..at]

    width = unicode.display_width(word)
    fits = at > 0 and used + 1 + width <= text_columns
    gap = if at == 0 {
      spaces(max(label_columns - out.size, 1))
    } else if fits {
      " "
    } else {
      "\n{spaces(label_columns)}"
    }

    proof lemmas.words_around_gap(out, gap, word)
    out.add(gap)
    out.add(word)
    used = if fits { used + 1 + width } else { width }
  }

  out + "\n"
}

fn details_line(response: Response) -> Text {
  details = [response.author, response.date, response.subject, response.sources.join(", ")]
  "\n{printable(details.filter(detail => not detail.is_empty()).join(" | "))}\n"
}

fn row_under(question: Question, label: Str, text: Str) -> Text {
  claim if question == no_question { result == row(label, text) }
  claim if question != no_question { result == row(label, "[Q{question}] {text}") }

  if question == no_question { row(label, text) } else { row(label, "[Q{question}] {text}") }
}

fn letter_row(letter: [Paragraph], at: Size) -> Text {
  claim letter.get(at) is some(paragraph)
    and result == row_under(paragraph.question, "{at + 1}.", paragraph.text)

  row_under(letter[at].question, "{at + 1}.", letter[at].text)
}

fn finding_row(finding: Finding) -> Text {
  // An edit or a rearrangement is shown by its changes, and anything else in full.
  claim if finding.kind is :edited | :rearranged {
    result == row_under(finding.question, finding.kind.name, finding.changes)
  } else {
    result == row_under(finding.question, finding.kind.name, finding.paragraphs.join(" "))
  }

  has_changes = finding.kind is :edited | :rearranged
  row_under(
    finding.question,
    finding.kind.name,
    if has_changes { finding.changes } else { finding.paragraphs.join(" ") },
  )
}

fn entry(response: Response, letter: [Paragraph]) -> Text {
  claim result
    == details_line(response).bytes
      + findings(response, letter).flat_map(finding => finding_row(finding).bytes)

  var out = details_line(response)
  for finding in findings(response, letter) { out.add(finding_row(finding)) }
  out
}

fn heading(title: Str, responses: [Response]) -> Text {
  "\n=== {title}: {senders(responses).size.with_noun("sender", "senders")} ===\n"
}

fn section(title: Str, letter: [Paragraph], responses: [Response]) -> Text {
  // The letter is given once, and then each response.
  claim result
    == heading(title, responses).bytes
      + range_list(0, letter.size).flat_map(at => letter_row(letter, at).bytes)
      + responses.flat_map(response => entry(response, letter).bytes)

  var out = heading(title, responses)
  for at in 0..letter.size { out.add(letter_row(letter, at)) }
  for response in responses { out.add(entry(response, letter)) }
  out
}

// There are no `turnouts` unless the questions were given.
pub fn render(grouping: Grouping, turnouts: [Turnout] = []) -> Text {
  // Each campaign and each individual response is there once, and nothing else is.
  spec campaigns = grouping.campaigns
  claim result
    == overview(grouping, turnouts).bytes
      + range_list(0, campaigns.size).flat_map(
        at => section("Campaign {at + 1}", campaigns[at].letter, campaigns[at].responses).bytes
      )
      + section("Individual responses", [], grouping.individuals).bytes

  var out = overview(grouping, turnouts)
  for at, campaign in grouping.campaigns {
    invariant out
      == overview(grouping, turnouts).bytes + range_list(0, at).flat_map(
        done => section(
          "Campaign {done + 1}",
          campaigns[done].letter,
          campaigns[done].responses,
        ).bytes
      )

    out.add(section("Campaign {at + 1}", campaign.letter, campaign.responses))
  }

  out.add(section("Individual responses", [], grouping.individuals))
  out
}
