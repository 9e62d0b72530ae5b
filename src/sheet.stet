// The table as CSV, for a spreadsheet.
import csv
import ./grouping { Grouping }
import ./response { Response, senders }
import ./wording { findings }

// Only a campaign's "letter" row has the counts, so their columns can be added up.
data Row {
  campaign: Text,
  senders: Int? = none,
  responses: Int? = none,
  kind: Text,
  text: Text,
  changes: Text = "",
  author: Text = "",
  date: Text = "",
  subject: Text = "",
  source: Text = "",
}

Row is csv.Csv { author as "from" }

fn response_rows(campaign: Str, letter: [Text], response: Response) -> List<Row> {
  findings(response, letter).map(finding => Row {
    campaign,
    kind: finding.kind.name,
    text: finding.paragraphs.join("\n\n"),
    changes: finding.changes,
    author: response.author,
    date: response.date,
    subject: response.subject,
    source: response.sources.join(", "),
  })
}

fn rows(grouping: Grouping) -> List<Row> {
  var found = List<Row>()
  for at, campaign in grouping.campaigns {
    number = "{at + 1}"
    found.push(Row {
      campaign: number,
      senders: senders(campaign.responses).size,
      responses: campaign.responses.size,
      kind: "letter",
      text: campaign.letter.join("\n\n"),
    })

    for response in campaign.responses { found += response_rows(number, campaign.letter, response) }
  }

  for response in grouping.individuals { found += response_rows("individual", [], response) }

  found
}

pub fn render(grouping: Grouping) -> Text {
  var writer = csv.Writer.for_people(',')
  writer.write_header<Row>()
  for row in rows(grouping) {
    writer.write_record(row) catch _ { panic("each field of a Row fits in a cell") }
  }

  "\u{feff}{writer.take_text()}"  // Excel needs the byte-order mark to read UTF-8.
}
