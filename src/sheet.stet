// The table as CSV, for a spreadsheet.
import csv
import ./lemmas

import ./grouping { Campaign, Grouping }
import ./prose { Paragraph }
import ./response { Response, senders }
import ./wording { Finding, findings }

// Only a campaign's "letter" row has the counts, so their columns can be added up.
data Row {
  campaign: Text,
  senders: Int? = none,
  responses: Int? = none,
  kind: Text,
  text: Text,
  changes: Text = "",
  author: Text = "",
  date: Text = "",
  subject: Text = "",
  source: Text = "",
}

const header: List<Text> = [
  "campaign", "senders", "responses", "kind", "text", "changes", "from", "date", "subject",
  "source",
]

fn count_cell(count: Int?) -> Text { count.map(number => "{number}") else "" }

fn Row.cells(self) -> List<Text> {
  [
    @campaign,
    count_cell(@senders),
    count_cell(@responses),
    @kind,
    @text,
    @changes,
    @author,
    @date,
    @subject,
    @source,
  ]
}

spec fn is_row_for(row: Row, campaign: Str, response: Response, finding: Finding) -> Bool {
  row.campaign == campaign
    and row.senders is none
    and row.responses is none
    and row.kind == finding.kind.name
    and row.text == finding.paragraphs.join("\n\n")
    and row.changes == finding.changes
    and (row.author, row.date, row.subject) == (response.author, response.date, response.subject)
    and row.source == response.sources.join(", ")
}

fn response_rows(campaign: Str, letter: [Paragraph], response: Response) -> List<Row> {
  spec found = findings(response, letter)
  claim result.size == found.size
    and every at, row in result { is_row_for(row, campaign, response, found[at]) }

  // Whatever isn't the letter's is in a cell.
  claim every paragraph in response.paragraphs {
    wording.is_copied(paragraph, response.paragraphs, letter)
      or any row in result { row.text.contains(paragraph.text) }
  }

  prove every finding in found {
    every at, paragraph in finding.paragraphs {
      finding.paragraphs.join("\n\n").contains(paragraph)
    }
  } by {
    lemmas.in_itself(paragraph)
    lemmas.in_joined(finding.paragraphs, "\n\n", at, paragraph)
  }

  findings(response, letter).map(finding => Row {
    campaign,
    kind: finding.kind.name,
    text: finding.paragraphs.join("\n\n"),
    changes: finding.changes,
    author: response.author,
    date: response.date,
    subject: response.subject,
    source: response.sources.join(", "),
  })
}

fn campaign_rows(number: Str, campaign: Campaign) -> List<Row> {
  // The letter is given once, with its counts, and then each response.
  claim result.first() is some(row)
    and row.campaign == number
    and row.kind == "letter"
    and row.text == prose.texts(campaign.letter).join("\n\n")
    and row.senders == senders(campaign.responses).size
    and row.responses == campaign.responses.size
  claim result[1..]
    == campaign.responses.flat_map(response => response_rows(number, campaign.letter, response))

  letter = Row {
    campaign: number,
    senders: senders(campaign.responses).size,
    responses: campaign.responses.size,
    kind: "letter",
    text: prose.texts(campaign.letter).join("\n\n"),
  }

  [letter]
    + campaign.responses.flat_map(response => response_rows(number, campaign.letter, response))
}

fn rows(grouping: Grouping) -> List<Row> {
  // Each campaign and each individual response is there once, and nothing else is.
  claim result
    == range_list(0, grouping.campaigns.size)
        .flat_map(at => campaign_rows("{at + 1}", grouping.campaigns[at]))
      + grouping.individuals.flat_map(response => response_rows("individual", [], response))

  var found = List<Row>()
  for at, campaign in grouping.campaigns {
    invariant found
      == range_list(0, at).flat_map(done => campaign_rows("{done + 1}", grouping.campaigns[done]))

    found += campaign_rows("{at + 1}", campaign)
  }

  found + grouping.individuals.flat_map(response => response_rows("individual", [], response))
}

fn written(table_rows: [List<Text>]) -> Text {
  proved require every row in table_rows { not row.is_empty() }
  claim csv.is_written_table(result, table_rows, ',', true)
  claim csv.is_formula_free(result)

  var writer = csv.Writer.for_people(',', List.filled(header.size, csv.ColumnFormat.words))
  for at, row in table_rows {
    spec before = writer.pending_text()
    writer.write_row(row)
    proof csv.written_table_grows(writer.pending_text(), before, table_rows, at, writer)
  }

  writer.take_text()
}

pub fn render(grouping: Grouping) -> Text {
  claim result.starts_with("\u{feff}")
    and csv.is_written_table(
      result.bytes[3..],
      [header] + rows(grouping).map(row => row.cells()),
      ',',
      true,
    )

  // Excel needs the byte-order mark to read UTF-8.
  "\u{feff}{written([header] + rows(grouping).map(row => row.cells()))}"
}
