// The table as CSV, for a spreadsheet.
import csv
import ./lemmas

import ./grouping { Campaign, Grouping }
import ./prose { Paragraph, Question, no_question }
import ./response { Response, senders }
import ./turnout { Turnout }
import ./wording { Finding, findings }

// Only one of a campaign's rows has its counts, so those of all the campaigns can be added up.
data Row {
  campaign: Text,
  senders: Int? = none,
  responses: Int? = none,
  kind: Text,
  text: Text,
  changes: Text = "",
  author: Text = "",
  date: Text = "",
  subject: Text = "",
  source: Text = "",
  question: Question = no_question,
}

const header: List<Text> = [
  "campaign", "senders", "responses", "kind", "text", "changes", "from", "date", "subject",
  "source",
]

fn count_cell(count: Int?) -> Text { count.map(number => "{number}") else "" }

fn Row.cells(self, has_questions: Bool) -> List<Text> {
  var cells: List<Text> = [
    @campaign,
    count_cell(@senders),
    count_cell(@responses),
    @kind,
    @text,
    @changes,
    @author,
    @date,
    @subject,
    @source,
  ]
  if has_questions {
    cells.push(if @question == no_question { "" } else { "{@question}" })
  }

  cells
}

spec fn is_row_for(row: Row, campaign: Str, response: Response, finding: Finding) -> Bool {
  row.campaign == campaign
    and row.senders is none
    and row.responses is none
    and row.kind == finding.kind.name
    and row.text == finding.paragraphs.join("\n\n")
    and row.changes == finding.changes
    and row.question == finding.question
    and (row.author, row.date, row.subject) == (response.author, response.date, response.subject)
    and row.source == response.sources.join(", ")
}

fn response_rows(campaign: Str, letter: [Paragraph], response: Response) -> List<Row> {
  spec found = findings(response, letter)
  claim result.size == found.size
    and every at, row in result { is_row_for(row, campaign, response, found[at]) }

  // Whatever isn't the letter's is in a cell, under its question.
  claim every paragraph in response.paragraphs {
    wording.is_copied(paragraph, response.paragraphs, letter) or any row in result {
      row.text.contains(paragraph.text) and row.question == paragraph.question
    }
  }

  prove every finding in found {
    every at, paragraph in finding.paragraphs {
      finding.paragraphs.join("\n\n").contains(paragraph)
    }
  } by {
    lemmas.in_itself(paragraph)
    lemmas.in_joined(finding.paragraphs, "\n\n", at, paragraph)
  }

  findings(response, letter).map(finding => Row {
    campaign,
    kind: finding.kind.name,
    text: finding.paragraphs.join("\n\n"),
    changes: finding.changes,
    author: response.author,
    date: response.date,
    subject: response.subject,
    source: response.sources.join(", "),
    question: finding.question,
  })
}

fn letter_row(number: Str, run: [Paragraph]) -> Row {
  question = run.first()?.question else no_question
  Row { campaign: number, kind: "letter", text: prose.texts(run).join("\n\n"), question }
}

// Returns a row for each run of paragraphs under one question.
fn letter_rows(number: Str, campaign: Campaign) -> List<Row> {
  spec runs = campaign.letter.chunks_by(paragraph => paragraph.question)
  claim result.size == max(runs.size, 1)
  claim every row in result { row.campaign == number and row.kind == "letter" }
  claim every at, run in runs {
    result[at].text == prose.texts(run).join("\n\n")
      and every paragraph in run { paragraph.question == result[at].question }
  }

  // Only the first has the counts.
  claim result[0].senders == senders(campaign.responses).size
    and result[0].responses == campaign.responses.size
  claim every row in result[1..] { row.senders is none and row.responses is none }

  var found =
    campaign.letter.chunks_by(paragraph => paragraph.question).map(run => letter_row(number, run))

  // A letter may be all blanks, and then it has no paragraphs.
  if found.is_empty() { found.push(letter_row(number, [])) }
  found[0].senders = senders(campaign.responses).size
  found[0].responses = campaign.responses.size
  found
}

fn campaign_rows(number: Str, campaign: Campaign) -> List<Row> {
  // The letter is given once, and then each response.
  claim result
    == letter_rows(number, campaign)
      + campaign.responses.flat_map(response => response_rows(number, campaign.letter, response))

  letter_rows(number, campaign)
    + campaign.responses.flat_map(response => response_rows(number, campaign.letter, response))
}

fn question_rows(turnouts: [Turnout]) -> List<Row> {
  claim result.size == turnouts.size and every at, row in result {
    (row.question, row.text) == (at + 1, turnouts[at].wording)
      and row.senders == turnouts[at].senders
      and row.responses == turnouts[at].responses
  }

  List.filled_by(turnouts.size, at => Row {
    campaign: "all",
    senders: turnouts[at].senders,
    responses: turnouts[at].responses,
    kind: "question",
    text: turnouts[at].wording,
    question: at + 1,
  })
}

fn rows(grouping: Grouping) -> List<Row> {
  // Each campaign and each individual response is there once, and nothing else is.
  claim result
    == range_list(0, grouping.campaigns.size)
        .flat_map(at => campaign_rows("{at + 1}", grouping.campaigns[at]))
      + grouping.individuals.flat_map(response => response_rows("individual", [], response))

  var found = List<Row>()
  for at, campaign in grouping.campaigns {
    invariant found
      == range_list(0, at).flat_map(done => campaign_rows("{done + 1}", grouping.campaigns[done]))

    found += campaign_rows("{at + 1}", campaign)
  }

  found + grouping.individuals.flat_map(response => response_rows("individual", [], response))
}

fn written(table_rows: [List<Text>]) -> Text {
  proved require every row in table_rows { not row.is_empty() }
  claim csv.is_written_table(result, table_rows, ',', true)
  claim csv.is_formula_free(result)

  columns = table_rows.first()?.size else 0
  var writer = csv.Writer.for_people(',', List.filled(columns, csv.ColumnFormat.words))
  for at, row in table_rows {
    spec before = writer.pending_text()
    writer.write_row(row)
    proof csv.written_table_grows(writer.pending_text(), before, table_rows, at, writer)
  }

  writer.take_text()
}

// There are no `turnouts` unless the questions were given, and then there's no column for them.
fn lines(grouping: Grouping, turnouts: [Turnout]) -> List<List<Text>> {
  claim result.first() == if turnouts.is_empty() { header } else { header + ["question"] }
  claim result[1..]
    == (question_rows(turnouts) + rows(grouping)).map(row => row.cells(not turnouts.is_empty()))
  claim every line in result { not line.is_empty() }

  has_questions = not turnouts.is_empty()
  names = if has_questions { header + ["question"] } else { header }
  [names] + (question_rows(turnouts) + rows(grouping)).map(row => row.cells(has_questions))
}

pub fn render(grouping: Grouping, turnouts: [Turnout] = []) -> Text {
  claim result.starts_with("\u{feff}")
    and csv.is_written_table(result.bytes[3..], lines(grouping, turnouts), ',', true)

  // Excel needs the byte-order mark to read UTF-8.
  "\u{feff}{written(lines(grouping, turnouts))}"
}
