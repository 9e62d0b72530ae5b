// The table as text, for a terminal: the counts first, and then a section for each campaign.
import printf
import unicode
import unicode/wrapping
import ./grouping { Grouping }
import ./response { Response, senders }
import ./wording { findings }

const label_columns = 13
const text_columns = 67
const opening_columns = 48

// A sender's text mustn't be able to control the analyst's terminal.
fn printable(text: Str) -> Text { printf.replace_control_chars(text) }

fn count_row(name: Str, responses: [Response], letter: [Text]) -> List<Text> {
  opening = unicode.truncate(printable(letter.join(" ")), opening_columns)
  [name, "{senders(responses).size}", "{responses.size}", opening]
}

fn overview(grouping: Grouping) -> Text {
  var rows: List<List<Text>> = [["Campaign", "Senders", "Responses", "Letter"]]
  for at, campaign in grouping.campaigns {
    rows.push(count_row("{at + 1}", campaign.responses, campaign.letter))
  }

  rows.push(count_row("individual", grouping.individuals, []))
  unicode.format_table(rows, [:left, :right, :right, :left])
}

fn add_row(edit out: Text, label: Str, text: Str) {
  lines =
    wrapping.at_spaces(printable(text), F64(text_columns), line => F64(unicode.display_width(line)))
  row = "  {label}".pad_end(label_columns) + lines.join("\n" + " ".repeat(label_columns))
  out.add("{row.trim_end()}\n")
}

fn add_response(edit out: Text, response: Response, letter: [Text]) {
  details = [response.author, response.date, response.subject, response.sources.join(", ")]
  out.add("\n{printable(details.filter(detail => not detail.is_empty()).join(" | "))}\n")
  for finding in findings(response, letter) {
    text = if finding.kind == :edited { finding.changes } else { finding.paragraphs.join(" ") }
    add_row(edit out, finding.kind.name, text)
  }
}

fn heading(title: Str, responses: [Response]) -> Text {
  "\n=== {title}: {senders(responses).size.with_noun("sender", "senders")} ===\n"
}

pub fn render(grouping: Grouping) -> Text {
  var out = overview(grouping)
  for at, campaign in grouping.campaigns {
    out.add(heading("Campaign {at + 1}", campaign.responses))
    for number, paragraph in campaign.letter { add_row(edit out, "{number + 1}.", paragraph) }
    for response in campaign.responses { add_response(edit out, response, campaign.letter) }
  }

  out.add(heading("Individual responses", grouping.individuals))
  for response in grouping.individuals { add_response(edit out, response, []) }

  out
}
