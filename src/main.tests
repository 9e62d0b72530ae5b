// Runs the real main on a simulated machine, and reads its table. The tests here are of the command
// itself, and end_to_end/ has a file for each other topic.
import csv
import server/scenarios { CommandResult, run_command }
import ./end_to_end/mailboxes { mail, on_lorries, on_route, our_questions, replies }

const readme: [u8] = embed "../README.md"
const consultation: [u8] = embed "../examples/consultation.mbox"
const minister: [u8] = embed "../examples/minister.mbox"

pub fn with_tool(scene: fn()) {
  files = [("consultation.mbox", consultation), ("minister.mbox", minister)]
  scenarios.run(main, autostart: false, files: files, scene)
}

// A row of the CSV.
pub data Row {
  campaign: Text,
  senders: Int? = none,
  responses: Int? = none,
  kind: Text,
  text: Text = "",
  changes: Text = "",
  author: Text = "",
  date: Text = "",
  subject: Text = "",
  source: Text = "",
  question: Int? = none,
}

Row is csv.Csv { author as "from" }

// Runs the tool for its CSV, and returns the rows.
pub fn sheet_of(arguments: Str, input: Str = "") -> List<Row> {
  output = run_command("--format csv {arguments}".trim(), input: input).stdout
  csv.decode<Row>(output, ',', csv.RecordOptions { allow_missing: ["question"] }) catch e {
    panic("the sheet isn't valid: {e}")
  }
}

fn number_cell(number: Int?) -> Text { number.map(given => "{given}") else "" }

fn joined(cells: [Text]) -> Text { cells.filter(cell => not cell.is_empty()).join("|") }

// Returns the cells that aren't empty, less the From, date and subject.
pub fn Row.by_source(self) -> Text {
  (senders, responses) = (number_cell(@senders), number_cell(@responses))
  joined([@campaign, senders, responses, @kind, @text, @changes, @source, number_cell(@question)])
}

// Returns the campaign, the kind, the text and the sender's first name.
fn Row.by_name(self) -> Text { joined([@campaign, @kind, @text, @author.cut(' ').0]) }

// Returns a campaign's counts, or else who the row is credited to.
fn Row.credit(self) -> Text {
  match (@senders, @responses) {
    (some(senders), some(responses)) => "{senders} senders, {responses} responses"
    else => "{@kind} | {@author} | {@source}"
  }
}

pub fn Row.without_source(self) -> Row { Row { ..self, source: "" } }

pub fn rows_by_name(arguments: Str, input: Str) -> List<Text> {
  sheet_of(arguments, input).map(row => row.by_name())
}

// Runs the tool with two mailboxes, a and b.
pub fn credits(arguments: Str, a: Str, b: Str = "") -> List<Text> {
  scenarios.write_file("a", a)
  scenarios.write_file("b", b)
  sheet_of(arguments).map(row => row.credit())
}

// Saves a mailbox and a file of questions, and returns the arguments that name them.
pub fn with_questions(mailbox: Str, questions: Str = our_questions) -> Text {
  scenarios.write_file("q.txt", questions)
  scenarios.write_file("a.mbox", mailbox)
  "--questions q.txt a.mbox"
}

pub fn rows_by_question(
  arguments: Str,
  mailbox: Str,
  questions: Str = our_questions,
) -> List<Text> {
  sheet_of("{with_questions(mailbox, questions)} {arguments}").map(row => row.by_source())
}

test "the example mailboxes have one campaign and one individual response" with scenarios {
  with_tool(() => {
    rows = sheet_of("consultation.mbox minister.mbox")
    expect rows[0].senders == 3 and rows[0].responses == 3
    expect rows.map(row => "{row.campaign} {row.kind} {row.author}") == [
      "1 letter ",
      "1 unchanged Ann Lee <ann@example.org>",
      "1 added Renée Roy <renee@example.org>",
      "1 edited Bob Tan <bob@example.org>",
      "individual added Dee Cole <dee@example.org>",
    ]
    expect sheet_of("minister.mbox consultation.mbox").map(row => row.without_source())
      == rows.map(row => row.without_source())
    expect sheet_of("--min-senders 4 consultation.mbox minister.mbox")
      .all(row => row.campaign == "individual")
  })
}

test "the example in README.md prints what's shown there" with scenarios {
  with_tool(() => {
    scenarios.write_file("examples/consultation.mbox", consultation)
    scenarios.write_file("examples/minister.mbox", minister)
    run = run_command("examples/consultation.mbox examples/minister.mbox")
    expect readme.contains("```text\n{run.stdout}```") and readme.contains("`{run.stderr.trim()}`")
  })
}

test "the table is text by default, and the summary is kept out of it" with scenarios {
  with_tool(() => {
    run = run_command("consultation.mbox minister.mbox")
    expect run.exit_code == 0 and run.stdout.contains(`[-trains-] {+ferries+}`)
    expect run.stderr == "mailsort: 5 read, 1 merged as duplicates, 0 with warnings\n"
  })
}

test "the summary counts the responses that have a warning" with scenarios {
  input = mail("ann", ["No."], id: 1)
    + mail("ann", ["No.", "Scanned."], id: 1)
    + mail("bob", ["Yes."], id: 2)
  with_tool(() => {
    expect run_command("-", input: input).stderr
      == "mailsort: 3 read, 1 merged as duplicates, 1 with warnings\n"
  })
}

test "a spreadsheet can't run a sender's text as a formula" with scenarios {
  with_tool(() => {
    expect sheet_of("-", mail("ann", ["=1+1"], id: 1))[0].text == "'=1+1"
  })
}

test "a mailbox that can't be read stops the run, so that no count is silently short"
    with scenarios {
  with_tool(() => {
    expect run_command("minister.mbox x")
      == CommandResult { exit_code: 2, stderr: "mailsort: \"x\": no such file or folder\n" }
    expect run_command("minister.mbox -", input: "From me to you\n")
      == CommandResult { exit_code: 2, stderr: "mailsort: - doesn't begin with an mbox message\n" }
    expect run_command("").exit_code == 2
    expect run_command("minister.mbox --min-senders 1").exit_code == 2
  })
}

test "a file that isn't a mailbox is named, and no table is printed" with scenarios {
  with_tool(() => {
    scenarios.write_file("a.mbox", replies([["No."]]))
    scenarios.write_file("notes.txt", "From me to you\n")
    expect run_command("a.mbox notes.txt") == CommandResult {
      exit_code: 2,
      stderr: "mailsort: notes.txt doesn't begin with an mbox message\n",
    }
  })
}

test "a list's address needs an @" with scenarios {
  with_tool(() => {
    run = run_command("--list-address consult minister.mbox")
    expect run.exit_code == 2 and run.stdout == ""
    expect run.stderr.contains("--list-address") and run.stderr.contains("@")
  })
}

test "a file of questions that's unreadable, has none or repeats one stops the run" with scenarios {
  repeating = "{on_route}\n\n{on_lorries}\n\nDo you agree\nwith the route?\n"
  with_tool(() => {
    expect run_command(with_questions(replies([["No."]]), repeating))
      == CommandResult { exit_code: 2, stderr: "mailsort: question 3 repeats question 1\n" }
    expect run_command(with_questions(replies([["No."]]), " \n"))
      == CommandResult { exit_code: 2, stderr: "mailsort: the --questions file is empty\n" }
    expect run_command("--questions x minister.mbox")
      == CommandResult { exit_code: 2, stderr: "mailsort: \"x\": no such file or folder\n" }
  })
}
