// These tests run the real main on a simulated machine.
import csv
import random
import server/scenarios { CommandResult, run_command }
import ./samples { birds, bypass, filler, lorries, marsh, trains }

const consultation: [u8] = embed "../examples/consultation.mbox"
const minister: [u8] = embed "../examples/minister.mbox"

fn with_tool(scene: fn()) {
  files = [("consultation.mbox", consultation), ("minister.mbox", minister)]
  scenarios.run(main, autostart: false, files: files, scene)
}

// A row of the CSV.
data Row {
  campaign: Text,
  senders: Int? = none,
  responses: Int? = none,
  kind: Text,
  text: Text = "",
  changes: Text = "",
  author: Text = "",
  date: Text = "",
  subject: Text = "",
  source: Text = "",
  question: Int? = none,
}

Row is csv.Csv { author as "from" }

// Runs the tool for its CSV, and returns the rows.
fn sheet_of(arguments: Str, input: Str = "") -> List<Row> {
  output = run_command("--format csv {arguments}".trim(), input: input).stdout
  csv.decode<Row>(output, ',', csv.RecordOptions { allow_missing: ["question"] }) catch e {
    panic("the sheet isn't valid: {e}")
  }
}

fn number_cell(number: Int?) -> Text { number.map(given => "{given}") else "" }

fn joined(cells: [Text]) -> Text { cells.filter(cell => not cell.is_empty()).join("|") }

// Returns the cells that aren't empty, less the From, date and subject.
fn Row.by_source(self) -> Text {
  (senders, responses) = (number_cell(@senders), number_cell(@responses))
  joined([@campaign, senders, responses, @kind, @text, @changes, @source, number_cell(@question)])
}

// Returns the campaign, the kind, the text and the sender's first name.
fn Row.by_name(self) -> Text { joined([@campaign, @kind, @text, @author.cut(' ').0]) }

// Returns a campaign's counts, or else who the row is credited to.
fn Row.credit(self) -> Text {
  match (@senders, @responses) {
    (some(senders), some(responses)) => "{senders} senders, {responses} responses"
    else => "{@kind} | {@author} | {@source}"
  }
}

fn Row.without_source(self) -> Row { Row { ..self, source: "" } }

fn rows_by_name(arguments: Str, input: Str) -> List<Text> {
  sheet_of(arguments, input).map(row => row.by_name())
}

test "the example mailboxes" with scenarios {
  with_tool(() => {
    rows = sheet_of("consultation.mbox minister.mbox")
    expect rows[0].senders == 3 and rows[0].responses == 3
    expect rows.map(row => "{row.campaign} {row.kind} {row.author}") == [
      "1 letter ",
      "1 unchanged Ann Lee <ann@example.org>",
      "1 added Renée Roy <renee@example.org>",
      "1 edited Bob Tan <bob@example.org>",
      "individual added Dee Cole <dee@example.org>",
    ]
    expect sheet_of("minister.mbox consultation.mbox").map(row => row.without_source())
      == rows.map(row => row.without_source())
    expect sheet_of("--min-senders 4 consultation.mbox minister.mbox")
      .all(row => row.campaign == "individual")
  })
}

test "the table is text by default, and the summary is kept out of it" with scenarios {
  with_tool(() => {
    run = run_command("consultation.mbox minister.mbox")
    expect run.exit_code == 0 and run.stdout.contains(`[-trains-] {+ferries+}`)
    expect run.stderr == "mailsort: 5 read, 1 merged as duplicates, 0 with warnings\n"
  })
}

test "a mailbox that can't be read stops the run, so that no count is silently short"
    with scenarios {
  with_tool(() => {
    expect run_command("minister.mbox x")
      == CommandResult { exit_code: 2, stderr: "mailsort: \"x\": no such file or folder\n" }
    expect run_command("minister.mbox -", input: "From me to you\n")
      == CommandResult { exit_code: 2, stderr: "mailsort: - doesn't begin with an mbox message\n" }
    expect run_command("").exit_code == 2
    expect run_command("minister.mbox --min-senders 1").exit_code == 2
  })
}

// Returns one message of a mailbox. Its header only has the optional fields that are given.
fn mail(
  author: Str,
  paragraphs: [Text],
  id: Int? = none,
  day: Int? = none,
  reply_to: Str? = none,
  subject: Str = "Road",
  content_type: Str? = none,
  envelope: Str = "x@example.org",
) -> Text {
  var header = "From {envelope} Mon Jan  4 10:00:00 2027\nFrom: {author}\n"
  if day is some(number) { header.add("Date: {number} Jan 2027 10:00:00 +0000\n") }
  header.add("Subject: {subject}\n")
  if id is some(number) { header.add("Message-ID: <{number}@example.org>\n") }
  if reply_to is some(addresses) { header.add("Reply-To: {addresses}\n") }
  if content_type is some(kind) { header.add("Content-Type: {kind}\n") }
  "{header}\n{paragraphs.join("\n\n")}\n\n"
}

test "the summary counts the responses that have a warning" with scenarios {
  input = mail("ann", ["No."], id: 1)
    + mail("ann", ["No.", "Scanned."], id: 1)
    + mail("bob", ["Yes."], id: 2)
  with_tool(() => {
    expect run_command("-", input: input).stderr
      == "mailsort: 3 read, 1 merged as duplicates, 1 with warnings\n"
  })
}

test "a spreadsheet can't run a sender's text as a formula" with scenarios {
  with_tool(() => {
    expect sheet_of("-", mail("ann", ["=1+1"], id: 1))[0].text == "'=1+1"
  })
}

test "a footer on every message looks like a campaign until it's ignored" with scenarios {
  footer = filler("footer", 40)
  input = mail("ann", ["Yes.", footer], id: 1)
    + mail("bob", ["No.", footer], id: 2)
    + mail("cat", ["Maybe. {footer}"], id: 3)
  with_tool(() => {
    expect sheet_of("-", input)[0].text == footer
    scenarios.write_file("footer.txt", footer.replace(" ", "\n"))
    expect sheet_of("- --ignore footer.txt", input).map(row => row.text)
      == ["Yes.", "No.", "Maybe. {footer}"]
    expect run_command("minister.mbox --ignore missing").exit_code == 2
  })
}

test "a paragraph that differs at all from an ignored one is kept" with scenarios {
  own = each("{marsh} No.", marsh.replace(".", ""), marsh.upper_ascii())
  with_tool(() => {
    scenarios.write_file("footer.txt", marsh)
    expect sheet_of("- --ignore footer.txt", mail("ann", [own, marsh], id: 1)).map(row => row.text)
      == [own]
  })
}

type Habit = copies | sends_twice | adds_a_story | changes_a_word | writes_their_own
data Person { is_in_favor: Bool, habit: Habit = :copies, is_in_both_mailboxes: Bool = false }

fn letter_for(is_in_favor: Bool) -> List<Text> {
  if is_in_favor { ["Dear Minister,", lorries, bypass] } else { ["Dear Minister,", marsh, birds] }
}

fn with_first_word(word: Str, paragraph: Str) -> Text {
  word + paragraph[paragraph.find_or_end(' ')..]
}

fn Person.writes(self, name: Str) -> List<Text> {
  letter = letter_for(@is_in_favor)
  story = "From {name}'s house I see {name}'s field."
  match @habit {
    :copies | :sends_twice => letter
    :adds_a_story => [letter[0], letter[1], story, letter[2]]
    :changes_a_word => [letter[0], letter[1], with_first_word(name, letter[2])]
    :writes_their_own => [story]
  }
}

fn Person.message_count(self) -> Int {
  if @habit == :sends_twice { 2 } else { 1 }
}

// Returns the rows for the people on one side, worked out from what each is known to have done.
fn expected_rows(campaign: Str, side: [(Text, Person)]) -> List<Row> {
  members = side.map(((_, person)) => person).filter(person => person.habit != :writes_their_own)
  var letter = letter_for(members[0].is_in_favor)
  if 2 * members.count(person => person.habit == :changes_a_word) >= members.size {
    letter[2] = with_first_word("___", letter[2])
  }

  responses = members.sum(person => person.message_count())
  var rows: List<Row> = [
    Row { campaign, senders: members.size, responses, kind: "letter", text: letter.join("\n\n") },
  ]
  for (author, person) in side {
    group = if person.habit == :writes_their_own { "individual" } else { campaign }
    unchanged = Row { campaign: group, kind: "unchanged", author }
    own = person.writes(author).filter(text => not letter.has(text))
    for _ in 0..person.message_count() {
      if own.is_empty() { rows.push(unchanged) }
      for text in own {
        kind = if text.starts_with("From") { "added" } else { "edited" }
        rows.push(Row { ..unchanged, kind, text })
      }
    }
  }

  rows
}

test "the table says what each person did" (others: List<Person>) with scenarios {
  // Each side has three faithful senders, and one more person breaks any tie between the sides.
  var people = others + List.filled_by(6, at => Person { is_in_favor: at < 3 })
  members = people.filter(person => person.habit != :writes_their_own)
  larger_side = 2 * members.count(person => person.is_in_favor) > members.size
  people.push(Person { is_in_favor: larger_side })
  named = List.filled_by(people.size, at => ("person{at}", people[at]))

  var first = "", second = ""
  for (name, person) in named {
    for id in 0..person.message_count() {
      first.add(mail(name, person.writes(name), id: id))
      if person.is_in_both_mailboxes { second.add(mail(name, person.writes(name), id: id)) }
    }
  }

  expected = expected_rows("1", named.filter(((_, person)) => person.is_in_favor == larger_side))
    + expected_rows("2", named.filter(((_, person)) => person.is_in_favor != larger_side))
  with_tool(() => {
    scenarios.write_file("first", first)
    rows =
      sheet_of("first -", second).map(row => Row { ..row, changes: "", subject: "", source: "" })
    expect rows.sorted_by(row => "{row}") == expected.sorted_by(row => "{row}")
  })
}

const road_letter: List<Text> = [marsh, birds]

// Returns a mailbox with that letter from each author, each with its own day and Message-ID.
fn road_letters(authors: [Text], reply_to: Str? = none) -> Text {
  List
    .filled_by(
      authors.size,
      at => mail(authors[at], road_letter, id: at, day: at + 1, reply_to: reply_to),
    )
    .join("")
}

// Runs the tool with two mailboxes, a and b.
fn credits(arguments: Str, a: Str, b: Str = "") -> List<Text> {
  scenarios.write_file("a", a)
  scenarios.write_file("b", b)
  sheet_of(arguments).map(row => row.credit())
}

test "three people behind one address are a campaign, over all the mailboxes" with scenarios {
  a = road_letters(["Ann Lee <action@c.org>", "Bob Tan <action@c.org>"])
    + "My farm floods each winter.\n\n"
  b = mail("Cy Young <action@c.org>", road_letter, id: 3, day: 6)
  with_tool(() => {
    expect credits("a b", a, b) == [
      "3 senders, 3 responses",
      "unchanged | Ann Lee <action@c.org> | a:1",
      "added | Bob Tan <action@c.org> | a:11",
      "unchanged | Cy Young <action@c.org> | b:1",
    ]
  })
}

test "three people behind one Reply-To are a campaign" with scenarios {
  authors = ["Ann Lee", "Bob Tan", "Cy Young"].map(name => "{name} <noreply@c.org>")
  with_tool(() => {
    expect credits("a", road_letters(authors, reply_to: "info@c.org")) == [
      "3 senders, 3 responses",
      "unchanged | Ann Lee <noreply@c.org> (reply to info@c.org) | a:1",
      "unchanged | Bob Tan <noreply@c.org> (reply to info@c.org) | a:12",
      "unchanged | Cy Young <noreply@c.org> (reply to info@c.org) | a:23",
    ]
  })
}

test "people behind one address aren't each other's duplicates" with scenarios {
  letters = ["Ann Lee", "Bob Tan", "Cy Young"].map(
    name => mail("{name} <action@c.org>", road_letter, day: 4)
  )
  with_tool(() => {
    expect credits("a b", letters.join(""), letters[1]) == [
      "3 senders, 3 responses",
      "unchanged | Ann Lee <action@c.org> | a:1",
      "unchanged | Bob Tan <action@c.org> | a:10, b:1",
      "unchanged | Cy Young <action@c.org> | a:19",
    ]
  })
}

test "two names and a missing one are one sender, whatever --min-senders is" with scenarios {
  authors = ["Ann Lee", "ANN LEE", "Annie"].map(name => "{name} <ann@a.org>")
    + ["ann@a.org", "Bob Tan <bob@a.org>"]
  with_tool(() => {
    expect credits("--min-senders 2 a", road_letters(authors))[0] == "2 senders, 5 responses"
  })
}

test "the nameless messages of a shared address are one more sender" with scenarios {
  authors = ["Ann Lee", "Bob Tan", "Cy Young", "ANN LEE"].map(name => "{name} <action@c.org>")
    + ["action@c.org", "action@c.org"]
  with_tool(() => {
    expect credits("a", road_letters(authors))[0] == "4 senders, 6 responses"
  })
}

test "a copy that gained a Reply-To is the same message, in either order" with scenarios {
  direct = road_letters(["Ann Lee <ann@a.org>", "Bob Tan <bob@a.org>", "Dee Cole <dee@a.org>"])
  relayed = mail("Dee Cole <dee@a.org>", road_letter, id: 2, day: 3, reply_to: "consult@m.org")
  (order, sources) = each(("a b", "a:1, b:21"), ("b a", "b:21, a:1"))
  with_tool(() => {
    expect credits(order, relayed, direct) == [
      "3 senders, 3 responses",
      "unchanged | Ann Lee <ann@a.org> | b:1",
      "unchanged | Bob Tan <bob@a.org> | b:11",
      "unchanged | Dee Cole <dee@a.org> | {sources}",
    ]
  })
}

test "a site may use one name and ID for everyone, with a Reply-To for each" with scenarios {
  letters = ["ann", "bob", "cy"].map(user => {
    mail("Save the Marsh <action@c.org>", road_letter, id: 1, day: 4, reply_to: "{user}@a.org")
  })

  with_tool(() => {
    expect credits("a", letters.join("")) == [
      "3 senders, 3 responses",
      "unchanged | Save the Marsh <action@c.org> (reply to ann@a.org) | a:1",
      "unchanged | Save the Marsh <action@c.org> (reply to bob@a.org) | a:12",
      "unchanged | Save the Marsh <action@c.org> (reply to cy@a.org) | a:23",
    ]
  })
}

test "copies that differ give the same counts in either order" with scenarios {
  // The letter only has ten words in a row if its paragraphs are in the same order for most people.
  letter: List<Text> = ["I oppose the new road.", "It would drain our marsh."]
  cut_short = mail("ann", letter[1..], id: 1) + mail("bob", letter[1..], id: 1)
  whole = ["ann", "bob", "cat", "dee"].map(name => mail(name, letter, id: 1)).join("")
  with_tool(() => {
    expect credits(each("a b", "b a"), whole, cut_short)[0] == "4 senders, 4 responses"
  })
}

test "a message whose copies have different dates is listed by the one that's shown"
    with scenarios {
  late = mail("ann", road_letter, id: 0, day: 9)
  with_tool(() => {
    rows = credits("--min-senders {each(2, 3)} a b", late, road_letters(["ann", "bob"]))
    expect rows.last() is some(row) and row.ends_with("| ann | a:1, b:1")
  })
}

test "originals that spell a name differently give the same counts in either order" with scenarios {
  // These texts are borderline, so the clusters depend on where Ann's comes among the others.
  texts = ["a b d", "a b", "a b c d", "a b c d", "a c d"].map(
    topics => topics.words().map(topic => filler(topic, 8))
  )
  relayed = mail("Ann <ann@c.org>", texts[0], id: 1, day: 1, reply_to: "list@m.org")
  var a = relayed + mail("Ann <ann@c.org>", texts[0], id: 1, day: 2)
  for at, name in ["Bob", "Cy", "Dee", "Eve"] {
    a.add(mail("{name} <{name}@c.org>", texts[at + 1], id: 1, day: 1))
  }

  b = mail("ann <ann@c.org>", texts[0], id: 1, day: 2)
  with_tool(() => {
    expect credits(each("a b", "b a"), a, b)[0] == "5 senders, 5 responses"
  })
}

fn questionnaire(answers: [Text]) -> List<Text> {
  questions: List<Text> = [
    "Should the new road cross the last salt marsh?",
    "Should the old railway be reopened in its place?",
    "Should the island's ferry stop running in winter?",
  ]
  List.filled_by(3, at => "{questions[at]}\n\n{answers[at]}")
}

test "a changed answer is shown, even if the letter has that word elsewhere" with scenarios {
  faithful =
    ["ann", "bob", "cat"].map(name => mail(name, questionnaire(["No", "Yes", "No"]), id: 1))
  input = faithful.join("") + mail("dee", questionnaire(["No", "Yes", "Yes"]), id: 1)
  with_tool(() => {
    expect run_command("-", input: input).stdout.contains(`running in winter? [-No-] {+Yes+}`)
  })
}

test "a message whose separator isn't recognized doesn't vanish without a warning" with scenarios {
  separator = each(
    "From bob at example.org  Mon Jan  4 10:00:00 2027",
    `From "bob tan"@example.org Mon Jan  4 10:00:00 2027`,
    "From  Mon Jan  4 10:00:00 2027",
    "From bob Mon Jan  4 10:00:00 2027 remote from farm",
    "From bob Mon Jan  4 10:00:00 2027\n>From bob Mon Jan  4 10:00:00 2027",
    "\u{feff}From bob at example.org  Mon Jan  4 10:00:00 2027",
  )
  ann = "From: ann\nContent-Type: multipart/mixed; boundary=b\n\n--b\n\nNo.\n--b--\n"
  input = "From ann Mon Jan  4 10:00:00 2027\n{ann}\n{separator}\nFrom: bob\n\nYes.\n"
  with_tool(() => {
    expect sheet_of("-", input).map(row => row.text) == ["No.", "Another message may start at -:10"]
  })
}

test "whatever its From line says, a message is listed or pointed to" (words: List<Text>)
    with scenarios {
  separator = "From {words.join(" ").replace("\n", " ")}"
  header = each("From: bob", "Received: by a\r\n\tand b\r\nnot a field\r\nFROM: bob")
  input = mail("ann", ["No."], id: 1) + "{separator}\n{header}\n\nYes.\n"
  with_tool(() => {
    rows = sheet_of("-", input)
    is_listed = rows.any(row => row.author == "bob")
    is_pointed_to = rows.any(row => row.kind == "warning" and row.text.ends_with("-:8"))
    expect is_listed != is_pointed_to
  })
}

const two_versions = "multipart/alternative; boundary=b"

// Returns the body of a message whose content type is `two_versions`.
fn in_two_versions(plain: Str, html: Str) -> List<Text> {
  ["--b\nContent-Type: text/plain\n\n{plain}\n--b\nContent-Type: text/html\n\n{html}\n--b--"]
}

test "the HTML is read too if over half of its words aren't in the plain version" with scenarios {
  kept = "Keep the marsh."
  input = mail(
    "ann",
    in_two_versions("Please view this as HTML.", "<p>My farm floods.</p>"),
    content_type: two_versions,
  )
    + mail(
      "bob",
      in_two_versions(kept, "<p>{kept}</p><p>Sent by phone</p>"),
      content_type: two_versions,
    )
    + mail(
      "cy",
      in_two_versions(kept, "<p>{kept}</p><p>Our school is nearby.</p>"),
      content_type: two_versions,
    )
  with_tool(() => {
    expect sheet_of("-", input).map(row => "{row.author}: {row.text}") == [
      "ann: Please view this as HTML.",
      "ann: My farm floods.",
      "bob: Keep the marsh.",
      "cy: Keep the marsh.",
      "cy: Keep the marsh.",
      "cy: Our school is nearby.",
    ]
  })
}

test "people whose names are in parentheses before one address are a campaign" with scenarios {
  authors = ["Ann Lee", "Bob Tan", "Cy Young", "Dee Cole"].map(
    name => "Save the Marsh ({name}) <action@c.org>"
  ) + [`"Save the Marsh (Ann Lee)" <action@c.org>`]
  with_tool(() => {
    expect credits("a", road_letters(authors)) == [
      "4 senders, 5 responses",
      "unchanged | Save the Marsh (Ann Lee) <action@c.org> | a:1",
      "unchanged | Save the Marsh (Bob Tan) <action@c.org> | a:11",
      "unchanged | Save the Marsh (Cy Young) <action@c.org> | a:21",
      "unchanged | Save the Marsh (Dee Cole) <action@c.org> | a:31",
      `unchanged | "Save the Marsh (Ann Lee)" <action@c.org> | a:41`,
    ]
  })
}

test "three people who came through a list are still three if one also came directly"
    with scenarios {
  authors = ["Ann Lee", "Bob Tan", "Cy Young"].map(name => "{name} <action@c.org>")
  relayed = road_letters(authors, reply_to: "consult@m.org")
  with_tool(() => {
    expect credits("a b", relayed, road_letters(authors[..1])) == [
      "3 senders, 3 responses",
      "unchanged | Ann Lee <action@c.org> | a:1, b:1",
      "unchanged | Bob Tan <action@c.org> (reply to consult@m.org) | a:12",
      "unchanged | Cy Young <action@c.org> (reply to consult@m.org) | a:23",
    ]
  })
}

const named_lists = "--list-address LIST@m.org --list-address consult@m.org"

test "our own lists don't make a message or a person count twice" with scenarios {
  (rewritten, bare) = ("Ann Lee via Consult <list@m.org>", "list@m.org")
  relayed = mail(rewritten, road_letter, id: 0, day: 1, reply_to: "ann@a.org")
    + mail("Ann Lee <ann@a.org>", road_letter, id: 4, day: 4, reply_to: "consult@m.org")
    + mail(bare, road_letter, id: 3, day: 3, reply_to: "cy@a.org")
  direct = road_letters(["Ann Lee <ann@a.org>", "Bob Tan <bob@a.org>"])
  with_tool(() => {
    expect credits("{named_lists} a b", relayed, direct) == [
      "3 senders, 4 responses",
      "unchanged | Ann Lee <ann@a.org> | a:1, b:1",
      "unchanged | Bob Tan <bob@a.org> | b:11",
      "unchanged | cy@a.org | a:23",
      "unchanged | Ann Lee <ann@a.org> | a:12",
    ]
  })
}

test "a list that replaces Ann's own Reply-To doesn't make her two senders" with scenarios {
  ann = "Ann Lee <ann@a.org>"
  direct = road_letters([ann, ann, ann], reply_to: "home@a.org")
  relayed = road_letters([ann], reply_to: "list@m.org")
    + mail("Ann Lee via Consult <consult@m.org>", road_letter, id: 1, day: 2, reply_to: "ann@a.org")
  (order, first, second) =
    each(("a b", "a:1, b:1", "a:12, b:12"), ("b a", "b:1, a:1", "b:12, a:12"))
  bob = mail("bob@a.org", road_letter, day: 4)
  with_tool(() => {
    expect credits("{named_lists} --min-senders 2 {order}", direct + bob, relayed) == [
      "2 senders, 4 responses",
      "unchanged | {ann} (reply to home@a.org) | {first}",
      "unchanged | {ann} (reply to home@a.org) | {second}",
      "unchanged | {ann} (reply to home@a.org) | a:23",
      "unchanged | bob@a.org | a:34",
    ]
  })
}

test "lists that name themselves in parentheses don't make one message a campaign" with scenarios {
  relayed = ["list", "consult"].map(list => {
    author = "\"Bob Tan\" (via {list} Mailing List) <{list}@m.org>"
    road_letters([author], reply_to: "bob@a.org")
  })

  with_tool(() => {
    expect credits("{named_lists} a b", road_letters(["Bob Tan <bob@a.org>"]), relayed.join(""))
      == List.filled(2, "added | Bob Tan <bob@a.org> | a:1, b:1, b:12")
  })
}

test "a list's address needs an @" with scenarios {
  with_tool(() => {
    run = run_command("--list-address consult minister.mbox")
    expect run.exit_code == 2 and run.stdout == ""
    expect run.stderr.contains("--list-address") and run.stderr.contains("@")
  })
}

// Ann spells her name in two ways, and the last three people share an address.
table Writer | name: Str      | address: Str {
  ann        | "Ann Lee"      | "ann@a.org"
  annie      | "Annie"        | "ann@a.org"
  nameless   | ""             | "bob@a.org"
  traveler   | "Cy via Ferry" | "cy@a.org"
  dee        | "Marsh (Dee)"  | "action@c.org"
  eve        | "Marsh (Eve)"  | "action@c.org"
  renee      | "Renée"        | "action@c.org"
}

fn Writer.author(self) -> Text {
  if @name.is_empty() { @address } else { "{@name} <{@address}>" }
}

type Route =
  | direct
  | gains_reply_to
  | rewritten
  | rewritten_and_folded
  | rewritten_with_both
  | rewritten_in_parentheses

// Returns the From and Reply-To that the writer's message arrives with. Every list replaces their
// own Reply-To, if they gave one.
fn Route.addresses(self, writer: Writer, own_reply_to: Str?) -> (Text, Text?) {
  via = if writer.name.is_empty() { "" } else { "{writer.name} via Consult" }
  match self {
    :direct => (writer.author(), own_reply_to)
    :gains_reply_to => (writer.author(), "Consult <CONSULT@m.org>")
    :rewritten => ("{via} <list@m.org>", writer.address)
    :rewritten_and_folded => ("\"{via.replace(" via", "\n\tvia")}\" <List@M.org>", writer.author())
    :rewritten_with_both => ("{via} <list@m.org>", "consult@m.org, {writer.address}")
    :rewritten_in_parentheses => {
      name = if writer.name.is_empty() { "" } else { "\"{writer.name}\" (via Consult List)" }
      ("{name} <list@m.org>", writer.address)
    }
  }
}

data Arrival { writer: Writer, route: Route, is_second_message: Bool, has_id: Bool }

fn Arrival.written(self, route: Route, own_reply_to: Str? = none) -> Text {
  day = if @is_second_message { 2 } else { 1 }
  (author, reply_to) = route.addresses(@writer, own_reply_to)
  mail(author, road_letter, id: if @has_id { day } else { none }, day: day, reply_to: reply_to)
}

test "the table is as if each message had come directly, whichever named list it came through" (
  arrivals: List<Arrival>,
) with scenarios {
  // The line numbers would differ, so only the rest of each row is compared.
  relayed = arrivals.map(arrival => arrival.written(arrival.route)).join("")
  direct = arrivals.map(arrival => arrival.written(:direct)).join("")
  with_tool(() => {
    expect sheet_of("{named_lists} -", relayed).map(row => row.without_source())
      == sheet_of("-", direct).map(row => row.without_source())
  })
}

test "so it is if the lists replace people's own Reply-To, and each message also came directly" (
  arrivals: List<Arrival>,
  choices: [Digit; 7],
  is_direct_first: Bool,
) with scenarios {
  options: [Str?; 4] = [none, "home@a.org", "home@a.org", "work@a.org"]
  reply_tos = choices.map(choice => options[choice])
  relayed = arrivals.map(sent => sent.written(sent.route, reply_tos[Int(sent.writer)])).join("")
  direct = arrivals.map(sent => sent.written(:direct, reply_tos[Int(sent.writer)])).join("")
  with_tool(() => {
    input = if is_direct_first { direct + relayed } else { relayed + direct }
    expect sheet_of("{named_lists} -", input).map(row => row.without_source())
      == sheet_of("-", direct).map(row => row.without_source())
  })
}

test "a list's copy takes no Reply-To unless it has none, and the direct copies all have one"
    with scenarios {
  (direct, relayed, expected): (List<Text>, Str, List<Text>) = each(
    (["home@a.org", ""], "list@m.org", ["ann@a.org"]),
    (
      ["home@a.org", "work@a.org"],
      "list@m.org",
      ["ann@a.org", "ann@a.org (reply to home@a.org)", "ann@a.org (reply to work@a.org)"],
    ),
    (
      ["home@a.org"],
      "list@m.org, work@a.org",
      ["ann@a.org (reply to home@a.org)", "ann@a.org (reply to work@a.org)"],
    ),
  )
  input = (direct + [relayed]).map(
    reply_to => mail("ann@a.org", ["No."], id: 1, day: 1, reply_to: reply_to)
  )
  with_tool(() => {
    expect sheet_of("{named_lists} -", input.join("")).map(row => row.author) == expected
  })
}

test "three people whose shared Reply-To a list replaced are three, whoever also came directly"
    with scenarios {
  address = each("action@c.org", "no-reply@c.org")
  authors = ["Ann Lee", "Bob Tan", "Cy Young"].map(name => "{name} <{address}>")
  direct = road_letters(authors[..each(0..=3)], reply_to: "info@c.org")
  relayed = road_letters(authors, reply_to: "list@m.org")
  with_tool(() => {
    expect credits("{named_lists} {each("a b", "b a")}", direct, relayed)[0]
      == "3 senders, 3 responses"
  })
}

test "a message stays the list's own if it has no Reply-To that counts" with scenarios {
  author = "Ann via Consult <list@m.org>"
  reply_to = each("", "list@m.org", "consult@m.org", "no-reply@a.org")
  with_tool(() => {
    expect credits("{named_lists} a", mail(author, road_letter, day: 1, reply_to: reply_to))[0]
      == "added | {author} | a:1"
  })
}

test "a list that isn't named is read like any other sender" with scenarios {
  author = "Ann via Friends <friends@m.org>"
  with_tool(() => {
    expect credits("{named_lists} a", mail(author, road_letter, day: 1, reply_to: "ann@a.org"))[0]
      == "added | {author} (reply to ann@a.org) | a:1"
  })
}

test "the table names Bob if his message is merged with Ann's" with scenarios {
  (ann, bob) = ("Ann Lee <action@c.org>", "Bob Tan <action@c.org>")
  input = mail(ann, ["My farm floods."], id: 1, day: 4)
    + mail(bob, ["Our school is nearby."], id: 1, day: 4).repeat(2)
    + mail("action@c.org", ["My farm floods."], id: 1, day: 4)
  with_tool(() => {
    expect sheet_of("-", input).map(row => "{row.kind} | {row.text} | {row.author}") == [
      "added | My farm floods. | {ann}",
      "added | Our school is nearby. | {ann}",
      "warning | Another copy is from: {bob} | {ann}",
      "warning | Its copies differ, so the paragraphs of them all are used | {ann}",
    ]
  })
}

test "a sentence with a timestamp doesn't split a message, even above a URL" with scenarios {
  (sentence, url) = ("From noon Mon Jan 4 12:00 2027", "https://example.org/closure")
  input = mail("ann", ["The times are below.", "{sentence}\n{url}", "That is too soon."], id: 1)
    + mail("MAILER-DAEMON", ["Keep the marsh."], id: 2, envelope: "MAILER-DAEMON")
  with_tool(() => {
    expect sheet_of("-", input).map(row => "{row.author}: {row.text}").sorted() == [
      "MAILER-DAEMON: Keep the marsh.",
      "ann: From noon Mon Jan 4 12:00 2027 https://example.org/closure",
      "ann: That is too soon.",
      "ann: The times are below.",
    ]
  })
}

test "a sender is counted where a file that began with a byte-order mark was joined on"
    with scenarios {
  first = road_letters(["Ann Lee <ann@a.org>", "Bob Tan <bob@a.org>"])
  second = mail("Cy Young <cy@a.org>", road_letter, day: 3)
  with_tool(() => {
    expect credits("a", "\u{feff}{first}\u{feff}{second}") == [
      "3 senders, 3 responses",
      "unchanged | Ann Lee <ann@a.org> | a:1",
      "unchanged | Bob Tan <bob@a.org> | a:11",
      "unchanged | Cy Young <cy@a.org> | a:21",
    ]
  })
}

const on_route = "Do you agree with the route?"
const on_survey = "What do you think of the environmental survey of the marsh?"
const on_lorries = "Should lorries use the old road?"
const our_questions = "{on_route}\n\n{on_survey}\n\n{on_lorries}\n"
const opposed = "I oppose the new road because it would drain the last salt marsh."
const winter = "The survey was made in winter and so it missed every nesting bird."

const respondents: List<Text> = [
  "Ann Lee <ann@example.org>",
  "Bob Tan <bob@example.org>",
  "Cy Young <cy@example.org>",
  "Dee Cole <dee@example.org>",
  "Ed Fox <ed@example.org>",
  "Flo Gray <flo@example.org>",
]

// Returns a mailbox with the first text from Ann, the second from Bob, and so on.
fn replies(texts: [List<Text>]) -> Text {
  List
    .filled_by(texts.size, at => mail(respondents[at], texts[at], id: at + 1, day: at + 4))
    .join("")
}

// Saves a mailbox and a file of questions, and returns the arguments that name them.
fn with_questions(mailbox: Str, questions: Str = our_questions) -> Text {
  scenarios.write_file("q.txt", questions)
  scenarios.write_file("a.mbox", mailbox)
  "--questions q.txt a.mbox"
}

fn rows_by_question(arguments: Str, mailbox: Str, questions: Str = our_questions) -> List<Text> {
  sheet_of("{with_questions(mailbox, questions)} {arguments}").map(row => row.by_source())
}

test "people who repeat our questions aren't a campaign" with scenarios {
  birds_counted = "It counted the birds in January, when most of them are still in Africa."
  input = replies([
    [
      "Dear Minister,",
      on_route,
      "No.",
      "My farm floods.",
      on_survey,
      "It is thin.",
      "{on_lorries}\n",
    ],
    ["{on_route}\nYes.\n{on_survey.replace(" survey", "\nsurvey")}\n{birds_counted}\n{on_lorries}"],
    ["{on_survey} It seems fair. {on_route} No.", on_lorries],
    ["Keep the marsh."],
  ])
  with_tool(() => {
    expect run_command(with_questions(input)).stdout == """
      Campaign    Senders  Responses  Letter
      individual        4          4

      Question  Senders  Responses  Wording
      1               3          3  Do you agree with the route?
      2               3          3  What do you think of the environmental survey o…
      3               0          0  Should lorries use the old road?

      === Individual responses: 4 senders ===

      Ann Lee <ann@example.org> | 2027-01-04T10:00:00Z | Road | a.mbox:1
        added      Dear Minister,
        added      [Q1] No.
        added      [Q1] My farm floods.
        added      [Q2] It is thin.

      Bob Tan <bob@example.org> | 2027-01-05T10:00:00Z | Road | a.mbox:22
        added      [Q1] Yes.
        added      [Q2] It counted the birds in January, when most of them are still
                   in Africa.

      Cy Young <cy@example.org> | 2027-01-06T10:00:00Z | Road | a.mbox:35
        added      [Q1] No.
        added      [Q2] It seems fair.

      Dee Cole <dee@example.org> | 2027-01-07T10:00:00Z | Road | a.mbox:45
        added      Keep the marsh.

      """
  })
}

test "labels start questions, and only warn inside a paragraph" with scenarios {
  input = replies([
    ["Q1. No.", "Question 3)", "Only by day. Q2: {on_survey} It is thin."],
    ["Question 1: Yes. Q2. It seems fair, as I said.", "Q4. Build it soon."],
    ["Q1) No.", "Question 2 is biased.", "Should lorries use the new road? Never."],
  ])
  with_tool(() => {
    expect rows_by_question("", input) == [
      "all|3|3|question|{on_route}|1",
      "all|1|1|question|{on_survey}|2",
      "all|1|1|question|{on_lorries}|3",
      "individual|added|No.|a.mbox:1|1",
      "individual|added|It is thin.|a.mbox:1|2",
      "individual|added|Only by day.|a.mbox:1|3",
      "individual|added|Yes. Q2. It seems fair, as I said.|a.mbox:13|1",
      "individual|added|Q4. Build it soon.|a.mbox:13|1",
      "individual|warning|Question 2 may start inside a paragraph|a.mbox:13",
      "individual|added|No.|a.mbox:23|1",
      "individual|added|Question 2 is biased.|a.mbox:23|1",
      "individual|added|Should lorries use the new road? Never.|a.mbox:23|1",
    ]
  })
}

test "a campaign's answers are compared one question at a time" with scenarios {
  start: List<Text> = ["Dear Minister,", on_route, "No.", opposed, on_survey]
  january = winter.replace("winter", "January")
  input = replies([
    start + [winter, on_lorries, "No."],
    start + [winter, on_lorries, "No."],
    ["Dear Minister,", "Q2. {winter}", "Q1. No.", opposed, "Q3. No."],
    start + [winter, on_lorries, "Yes."],
    start + [january, on_lorries, "No."],
    start + [on_lorries, winter, "No."],
  ])
  changes = `The survey was made in [-winter-] {+January+} and so it missed …`
  with_tool(() => {
    expect rows_by_question("", input) == [
      "all|6|6|question|{on_route}|1",
      "all|5|5|question|{on_survey}|2",
      "all|6|6|question|{on_lorries}|3",
      "1|6|6|letter|Dear Minister,",
      "1|letter|No.\n\n{opposed}|1",
      "1|letter|{winter}|2",
      "1|letter|No.|3",
      "1|unchanged|a.mbox:1",
      "1|unchanged|a.mbox:23",
      "1|unchanged|a.mbox:45",
      "1|added|Yes.|a.mbox:61|3",
      "1|omitted|paragraph 5|a.mbox:61|3",
      "1|edited|{january}|{changes}|a.mbox:83|2",
      "1|omitted|paragraph 4|a.mbox:105|2",
      "1|added|{winter}|a.mbox:105|3",
    ]
  })
}

test "shared answers make a campaign" with scenarios {
  start: List<Text> = ["{on_route}\n{opposed}", "{on_survey}\n{winter}"]
  input = replies([
    start + [on_lorries],
    start + ["{on_lorries}\nNot past our school."],
    ["I live nearby.", start[0], start[1], on_lorries],
    ["{on_route}\nYes.", on_survey, "{on_lorries}\nNo."],
  ])
  with_tool(() => {
    expect run_command(with_questions(input)).stdout == """
      Campaign    Senders  Responses  Letter
      1                 3          3  I oppose the new road because it would drain th…
      individual        1          1

      Question  Senders  Responses  Wording
      1               4          4  Do you agree with the route?
      2               3          3  What do you think of the environmental survey o…
      3               2          2  Should lorries use the old road?

      === Campaign 1: 3 senders ===
        1.         [Q1] I oppose the new road because it would drain the last salt
                   marsh.
        2.         [Q2] The survey was made in winter and so it missed every nesting
                   bird.

      Ann Lee <ann@example.org> | 2027-01-04T10:00:00Z | Road | a.mbox:1
        unchanged

      Bob Tan <bob@example.org> | 2027-01-05T10:00:00Z | Road | a.mbox:15
        added      [Q3] Not past our school.

      Cy Young <cy@example.org> | 2027-01-06T10:00:00Z | Road | a.mbox:30
        added      I live nearby.

      === Individual responses: 1 sender ===

      Dee Cole <dee@example.org> | 2027-01-07T10:00:00Z | Road | a.mbox:46
        added      [Q1] Yes.
        added      [Q3] No.

      """
  })
}

test "quoted and ignored paragraphs start questions, and questions alone are empty" with scenarios {
  (tick, scanned) = ("{on_route} Tick one box.", "Scanned for viruses.")
  quoted = "> {on_survey.replace(" survey", "\n> survey")}\n>\n> {on_lorries}\n> Give your reasons."
  input = replies([
    ["> {on_route}\nNo.", quoted],
    [tick, "Yes.", on_lorries, "Only by day.", scanned],
    [on_route, on_survey, "Q3."],
  ])
  with_tool(() => {
    scenarios.write_file("i.txt", "{tick}\n\n{on_lorries}\n\n{scanned}\n")
    expect rows_by_question("--ignore i.txt", input) == [
      "all|2|2|question|{on_route}|1",
      "all|0|0|question|{on_survey}|2",
      "all|1|1|question|{on_lorries}|3",
      "individual|added|No.|a.mbox:1|1",
      "individual|added|> Give your reasons.|a.mbox:1|3",
      "individual|added|Yes.|a.mbox:16|1",
      "individual|added|Only by day.|a.mbox:16|3",
      "individual|empty|a.mbox:32",
    ]
  })
}

const copies_differ = "Its copies differ, so the paragraphs of them all are used"

test "each paragraph keeps the question that it had in its own copy" with scenarios {
  ann = respondents[0]
  a = mail(ann, [on_route, "No.", on_lorries, "Only by day."], id: 1, day: 4)
    + mail(ann, ["Q1. I still object."], id: 2, day: 5)
  b = mail(
    ann,
    [on_route, "No.", "My farm floods.", on_survey, "No.", on_lorries, "Only by day."],
    id: 1,
    day: 4,
  )
  with_tool(() => {
    scenarios.write_file("b.mbox", b)
    expect rows_by_question("b.mbox", a) == [
      "all|1|2|question|{on_route}|1",
      "all|1|1|question|{on_survey}|2",
      "all|1|1|question|{on_lorries}|3",
      "individual|added|No.|a.mbox:1, b.mbox:1|1",
      "individual|added|My farm floods.|a.mbox:1, b.mbox:1|1",
      "individual|added|No.|a.mbox:1, b.mbox:1|2",
      "individual|added|Only by day.|a.mbox:1, b.mbox:1|3",
      "individual|warning|{copies_differ}|a.mbox:1, b.mbox:1",
      "individual|added|I still object.|a.mbox:15|1",
    ]
  })
}

test "duplicates are as without the questions" with scenarios {
  // Only the labels tell Ann's two messages apart, and only an ignored one tells Bob's copies
  // apart.
  input = mail("ann", ["Q1. No."])
    + mail("ann", ["Q1: No."])
    + mail("bob", ["Q2.", "Yes."])
    + mail("bob", ["Q3.", "Yes."])
    + mail("cy", ["Q1. Why?"], id: 1)
    + mail("cy", ["Q1: Why?"], id: 1)
  with_tool(() => {
    scenarios.write_file("i.txt", "Q2.\n\nQ3.")
    expect rows_by_question("--ignore i.txt", input)[3..] == [
      "individual|added|No.|a.mbox:1|1",
      "individual|added|No.|a.mbox:7|1",
      "individual|added|Yes.|a.mbox:13, a.mbox:21|2",
      "individual|added|Yes.|a.mbox:13, a.mbox:21|3",
      "individual|warning|{copies_differ}|a.mbox:13, a.mbox:21",
      "individual|added|Why?|a.mbox:29, a.mbox:36|1",
      "individual|warning|{copies_differ}|a.mbox:29, a.mbox:36",
    ]
  })
}

test "one question may begin with another, or with its own label" with scenarios {
  (agree, why, more) =
    ("Do you agree?", "Do you agree? If not say why.", "Question 3: Is there anything else?")
  input = replies([["{agree} Yes. {why} It costs too much. {more} Keep the marsh."]])
  with_tool(() => {
    expect rows_by_question("", input, "{agree}\n\n{why}\n\n{more}\n") == [
      "all|1|1|question|{agree}|1",
      "all|1|1|question|{why}|2",
      "all|1|1|question|{more}|3",
      "individual|added|Yes.|a.mbox:1|1",
      "individual|added|It costs too much.|a.mbox:1|2",
      "individual|added|Keep the marsh.|a.mbox:1|3",
    ]
  })
}

test "a file of questions that's unreadable, has none or repeats one stops the run" with scenarios {
  repeating = "{on_route}\n\n{on_lorries}\n\nDo you agree\nwith the route?\n"
  with_tool(() => {
    expect run_command(with_questions(replies([["No."]]), repeating))
      == CommandResult { exit_code: 2, stderr: "mailsort: question 3 repeats question 1\n" }
    expect run_command(with_questions(replies([["No."]]), " \n"))
      == CommandResult { exit_code: 2, stderr: "mailsort: the --questions file is empty\n" }
    expect run_command("--questions x minister.mbox")
      == CommandResult { exit_code: 2, stderr: "mailsort: \"x\": no such file or folder\n" }
  })
}

test "the start of the HTML isn't under the plain version's last question" with scenarios {
  html = "<p>My farm floods each winter.</p><p>Q2. It is thin.</p>"
  input = mail("ann", in_two_versions("Q1. No.", html), content_type: two_versions)
  with_tool(() => {
    expect rows_by_question("", input)[3..] == [
      "individual|added|My farm floods each winter.|a.mbox:1",
      "individual|added|No.|a.mbox:1|1",
      "individual|added|It is thin.|a.mbox:1|2",
    ]
  })
}

// A copy of one of a few messages, which has some of a few answers under any of the questions.
data Form { sender: Digit, id: Digit, answers: List<(Digit, Digit)> }
type Digit = Int where 0 <= it <= 3

fn Form.paragraphs(self) -> List<(Int, Text)> {
  texts: List<Text> = ["No.", marsh, birds, "> Say why."]
  @answers.map(((question, text)) => (1 + question % 3, texts[text]))
}

fn Form.written(self) -> Text {
  paragraphs = @paragraphs().flat_map(((question, text)) => ["Q{question}.", text])
  mail("person{@sender}", paragraphs, id: @id)
}

fn sheet_of_forms(forms: [Form]) -> List<Row> {
  sheet_of("--min-senders 2 {with_questions(forms.map(form => form.written()).join(""))}")
}

fn counts_in(rows: [Row]) -> List<Row> { rows.filter(row => row.kind is "question" | "letter") }

test "words are shown and counted under their own questions, in any order of copies" (
  forms: List<Form>,
) with scenarios {
  with_tool(() => {
    rows = sheet_of_forms(forms)
    expect counts_in(rows) == counts_in(sheet_of_forms(forms.reversed()))
    for row in rows.filter(row => row.kind is "added" | "edited") {
      own = forms
        .filter(form => "person{form.sender}" == row.author)
        .flat_map(form => form.paragraphs())
      for text in row.text.split_text("\n\n") { expect own.has((row.question else 0, text)) }
    }

    for question in 1..=3 {
      answered = forms.filter(form => {
        form.paragraphs().any(((number, text)) => number == question and not text.starts_with(">"))
      })

      expect rows[question - 1].senders == Set.of(answered.map(form => form.sender)).size
      expect rows[question - 1].responses
        == Set.of(answered.map(form => (form.sender, form.id))).size
    }
  })
}

const six_questions = """
  Do you agree with the route?

  Is the survey good enough?

  Should lorries use the old road?

  Should there be a toll?

  Should there be a cycle path?

  Should work start this year?
  """

const railway = "A path beside the old railway line would serve both schools."

// Returns the first text as the answer to question 1, the second to question 2, and so on.
fn labeled(answers: [Text]) -> List<Text> {
  List.filled_by(answers.size, at => "Q{at + 1}. {answers[at]}")
}

// Returns the rows that come after those of the six questions.
fn rows_for(texts: [List<Text>]) -> List<Text> {
  rows_by_question("", replies(texts), six_questions)[6..]
}

test "a letter goes by question, though most of its senders answered backward" with scenarios {
  answers = labeled(["No.", winter, "Yes.", "No.", railway, "No."])
  with_tool(() => {
    expect rows_for(List.filled(3, answers.reversed()) + [answers]) == [
      "1|4|4|letter|No.|1",
      "1|letter|{winter}|2",
      "1|letter|Yes.|3",
      "1|letter|No.|4",
      "1|letter|{railway}|5",
      "1|letter|No.|6",
      "1|unchanged|a.mbox:1",
      "1|unchanged|a.mbox:19",
      "1|unchanged|a.mbox:37",
      "1|unchanged|a.mbox:55",
    ]
  })
}

test "a campaign is found though its senders answered a question of their own in the middle"
    with scenarios {
  texts: List<List<Text>> =
    ["a", "b", "c"].map(topic => ["Q1. {opposed}", "Q3. {filler(topic, 90)}", "Q2. {winter}"])
  with_tool(() => {
    expect rows_for(texts)[..2] == ["1|3|3|letter|{opposed}|1", "1|letter|{winter}|2"]
  })
}

// A message, with its paragraphs under no question, then those under question 1, and so on.
data Draft { sender: Int, id: Int, answers: List<List<Text>> }

fn Draft.written(self, order: [Int] = [1, 2, 3, 4]) -> Text {
  paragraphs = @answers[0] + order.flat_map(question => ["Q{question}."] + @answers[question])
  mail("person{@sender}", paragraphs, id: @id, subject: "{@id}")
}

// Returns some paragraphs that others may write too. Their lengths are on both sides of ten words.
fn stock_answer(edit rng: random.Rng) -> List<Text> {
  var answer = List<Text>()
  if rng.below(3) > 0 { answer.push(["Yes.", "No."][rng.below(2)]) }
  for _ in 0..rng.below(3) {
    answer.push(filler("stock{rng.below(4)}-", [4, 6, 9, 10, 14][rng.below(5)]))
  }

  answer
}

// Returns messages that each follow one of two patterns, more or less. Some people write twice.
fn drafts(edit rng: random.Rng) -> List<Draft> {
  patterns = List.filled_by(2, _ => List.filled_by(5, _ => stock_answer(edit rng)))
  List.filled_by(10, id => {
    var answers = patterns[rng.below(2)]
    for question, edit answer in answers {
      if rng.below(5) == 0 { answer = stock_answer(edit rng) }
      if rng.below(4) == 0 {
        answer.insert(rng.below(answer.size + 1), filler("own{id}-{question}-", 1 + rng.below(40)))
      }
    }

    Draft { sender: rng.below(7), id, answers }
  })
}

// Returns the rows of the letters and of what each person wrote.
fn sheet_of_drafts(messages: [Text]) -> List<Row> {
  sheet_of("--min-senders 2 {with_questions(messages.join(""), six_questions)}")
    .filter(row => row.kind is not "question" | "warning")
}

test "the table is the same in whatever order each person answers" (seed: u64) with scenarios {
  var rng = random.new(seed)
  var sent = drafts(edit rng)

  // This is another copy of the first message, which says something else.
  sent.push(Draft { ..sent[0], answers: sent[1].answers })
  shuffled = sent.map(draft => {
    var order: List<Int> = [1, 2, 3, 4]
    rng.shuffle(edit order)
    draft.written(order)
  })

  with_tool(() => {
    expect sheet_of_drafts(shuffled) == sheet_of_drafts(sent.map(draft => draft.written()))
  })
}

test "a letter's short answers are what over half of its senders put there" with scenarios {
  ann = labeled(["No.", winter, "No.", "No.", "Yes.", "Yes."])
  input = replies([
    ann,
    labeled(["Yes.", winter, "No.", "Yes.", "Yes.", "No."]),
    labeled(["Yes.", winter, "No.", "No.", "No.", "Yes."]),
    labeled(["Yes.", winter, "Yes.", "Yes.", "Yes.", "Yes."]),
  ]) + mail(respondents[0], ann, id: 5, day: 8)
  with_tool(() => {
    expect rows_by_question("", input, six_questions)[6..] == [
      "1|4|5|letter|Yes.|1",
      "1|letter|{winter}|2",
      "1|letter|No.|3",
      "1|letter|Yes.|5",
      "1|letter|Yes.|6",
      "1|added|No.|a.mbox:1|1",
      "1|omitted|paragraph 1|a.mbox:1|1",
      "1|added|No.|a.mbox:1|4",
      "1|added|Yes.|a.mbox:19|4",
      "1|added|No.|a.mbox:19|6",
      "1|omitted|paragraph 5|a.mbox:19|6",
      "1|added|No.|a.mbox:37|4",
      "1|added|No.|a.mbox:37|5",
      "1|omitted|paragraph 4|a.mbox:37|5",
      "1|added|Yes.|a.mbox:55|3",
      "1|omitted|paragraph 3|a.mbox:55|3",
      "1|added|Yes.|a.mbox:55|4",
      "1|added|No.|a.mbox:73|1",
      "1|omitted|paragraph 1|a.mbox:73|1",
      "1|added|No.|a.mbox:73|4",
    ]
  })
}

fn length_of(answer: [Text]) -> Int {
  answer.sum(text => text.words().filter(word => word != "___").size)
}

// Returns what the campaign's letter has under the question.
fn letter_answer(rows: [Row], campaign: Str, question: Int) -> List<Text> {
  rows
    .filter(row => row.campaign == campaign and row.kind == "letter")
    .filter(row => (row.question else 0) == question)
    .flat_map(row => row.text.split_text("\n\n").map(text => copy text))
}

fn campaigns_in(rows: [Row]) -> Set<Text> {
  Set.of(rows.filter(row => row.kind == "letter").map(row => row.campaign))
}

fn Draft.campaign_in(self, rows: [Row]) -> Text {
  rows.first_where(row => row.subject == "{@id}")?.campaign else panic("every message is listed")
}

test "a letter's short answer has just what over half of its senders put there" (seed: u64)
    with scenarios {
  var rng = random.new(seed)
  sent = drafts(edit rng)
  with_tool(() => {
    rows = sheet_of_drafts(sent.map(draft => draft.written()))
    for campaign in campaigns_in(rows) {
      members = sent.filter(draft => draft.campaign_in(rows) == campaign)
      everyone = Set.of(members.map(draft => draft.sender))
      for question in 0..=4 {
        answer = letter_answer(rows, campaign, question)
        if length_of(answer) >= 10 { continue }
        agreed = members.flat_map(draft => draft.answers[question]).filter(text => {
          writers = members.filter(draft => draft.answers[question].has(text))
          2 * Set.of(writers.map(draft => draft.sender)).size > everyone.size
        })

        expect Set.of(answer) == Set.of(agreed)
      }
    }
  })
}

const greeting = "Dear Sir or Madam,"

// Returns the rows of an individual who sent the greeting and these answers.
fn rows_of_individual(answers: [Text], line: Int) -> List<Text> {
  List.filled(1, "individual|added|{greeting}|a.mbox:{line}")
    + List.filled_by(answers.size, at => "individual|added|{answers[at]}|a.mbox:{line}|{at + 1}")
}

fn greeted(answers: [Text]) -> List<Text> { List.filled(1, "{greeting}") + labeled(answers) }

test "people who answer Yes and No aren't a campaign" with scenarios {
  sent: List<List<Text>> = [
    ["No.", "No.", "No.", "No.", "Yes.", "No."],
    ["No.", "No.", "No.", "Yes.", "Yes.", "Yes."],
    ["No.", "No.", "No.", "No.", "Yes.", "Yes."],
    ["No.", "No.", "Yes.", "No.", "Yes.", "No."],
  ]
  with_tool(() => {
    expect rows_for(sent.map(answers => greeted(answers)))
      == [0, 1, 2, 3].flat_map(at => rows_of_individual(sent[at], 1 + 20 * at))
  })
}

fn short_answers_with(survey: Str) -> List<Text> {
  ["No.", survey, "Only by day.", "No.", "Neither agree nor disagree.", "No."]
}

const nine_words = "The survey was made in winter and missed birds."

test "identical short answers aren't a campaign" with scenarios {
  answers = short_answers_with(nine_words)
  with_tool(() => {
    expect rows_for(List.filled(3, greeted(answers)))
      == [1, 21, 41].flat_map(line => rows_of_individual(answers, line))
  })
}

test "without the questions, they still are" with scenarios {
  letter = greeted(short_answers_with(nine_words))
  with_tool(() => {
    rows = sheet_of("-", replies(List.filled(3, letter)))
    expect rows.map(row => row.kind) == ["letter", "unchanged", "unchanged", "unchanged"]
    expect rows[0].senders == 3 and rows[0].text == letter.join("\n\n")
  })
}

test "only a letter's long answers decide who joins it" with scenarios {
  ten_words = "The survey was made in winter and missed every bird."
  thin = short_answers_with("It is thin.")
  texts = List.filled(3, greeted(short_answers_with(ten_words)))
    + [greeted(thin), labeled(["Yes.", ten_words])]
  campaign: List<Text> = [
    "1|4|4|letter|{greeting}",
    "1|letter|No.|1",
    "1|letter|{ten_words}|2",
    "1|letter|Only by day.|3",
    "1|letter|No.|4",
    "1|letter|Neither agree nor disagree.|5",
    "1|letter|No.|6",
    "1|unchanged|a.mbox:1",
    "1|unchanged|a.mbox:21",
    "1|unchanged|a.mbox:41",
    "1|omitted|paragraph 1|a.mbox:81",
    "1|added|Yes.|a.mbox:81|1",
    "1|omitted|paragraph 2|a.mbox:81|1",
    "1|omitted|paragraph 4|a.mbox:81|3",
    "1|omitted|paragraph 5|a.mbox:81|4",
    "1|omitted|paragraph 6|a.mbox:81|5",
    "1|omitted|paragraph 7|a.mbox:81|6",
  ]
  with_tool(() => {
    expect rows_for(texts) == campaign + rows_of_individual(thin, 61)
  })
}

fn campaign_of_each(sent: [Draft]) -> List<Text> {
  rows = sheet_of_drafts(sent.map(draft => draft.written()))
  sent.map(draft => draft.campaign_in(rows))
}

test "everyone is in the same campaign, or none, without their short answers" (seed: u64)
    with scenarios {
  var rng = random.new(seed)
  sent = drafts(edit rng)
  shortened = sent.map(draft => Draft {
    ..draft,
    answers: draft.answers.map(answer => answer.filter(_ => length_of(answer) >= 10)),
  })

  with_tool(() => { expect campaign_of_each(sent) == campaign_of_each(shortened) })
}

test "people who share only short answers aren't a campaign, whatever comments they add" (seed: u64)
    with scenarios {
  var rng = random.new(seed)
  shared = List.filled_by(5, question => filler("stock{question}-", 1 + rng.below(9)))
  sent = List.filled_by(8, id => {
    answers = List.filled_by(5, question => {
      var answer: List<Text> = [shared[question]]
      comment = filler("own{id}-{question}-", 1 + rng.below(12))
      if rng.below(4) > 0 { answer.insert(rng.below(2), comment) }
      answer
    })

    Draft { sender: id, id, answers }
  })

  with_tool(() => {
    expect campaign_of_each(sent).all(campaign => campaign == "individual")
  })
}

const watched = "I have watched birds there for forty years."
const office = "Marsh and Partners Limited, Unit 4, The Old Granary, Station Road, Eastwick EW1 9ZZ"

fn signed_letters() -> Text {
  replies([
    [marsh, trains, "Yours sincerely,\nAnn Lee\n1 High Street, Eastwick"],
    [marsh, trains, watched, "Yours sincerely,", "Bob Tan", "22 Mill Lane\nEastwick EW1 2CD"],
    [marsh, trains.replace("trains", "ferries"), "KIND REGARDS\nCy"],
    [marsh, trains],
  ])
}

test "a sign-off is one signed row, and isn't an addition" with scenarios {
  with_tool(() => {
    expect run_command("--sign-offs -", input: signed_letters()).stdout == """
      Campaign    Senders  Responses  Letter
      1                 4          4  I oppose the new road because it would drain th…
      individual        0          0

      === Campaign 1: 4 senders ===
        1.         I oppose the new road because it would drain the last salt marsh on
                   our coast.
        2.         Please spend the money on trains and buses that everyone can
                   afford.

      Ann Lee <ann@example.org> | 2027-01-04T10:00:00Z | Road | -:1
        unchanged
        signed     Yours sincerely, Ann Lee 1 High Street, Eastwick

      Bob Tan <bob@example.org> | 2027-01-05T10:00:00Z | Road | -:15
        added      I have watched birds there for forty years.
        signed     Yours sincerely, Bob Tan 22 Mill Lane Eastwick EW1 2CD

      Cy Young <cy@example.org> | 2027-01-06T10:00:00Z | Road | -:34
        edited     Please spend the money on [-trains-] \{+ferries+} and buses that
                   everyone …
        signed     KIND REGARDS Cy

      Dee Cole <dee@example.org> | 2027-01-07T10:00:00Z | Road | -:47
        unchanged

      === Individual responses: 0 senders ===

      """
  })
}

test "without --sign-offs, it's an addition" with scenarios {
  with_tool(() => {
    expect rows_by_name("-", signed_letters())[1..] == [
      "1|added|Yours sincerely, Ann Lee 1 High Street, Eastwick|Ann",
      "1|added|{watched}|Bob",
      "1|added|Yours sincerely,|Bob",
      "1|added|Bob Tan|Bob",
      "1|added|22 Mill Lane Eastwick EW1 2CD|Bob",
      "1|edited|{trains.replace("trains", "ferries")}|Cy",
      "1|added|KIND REGARDS Cy|Cy",
      "1|unchanged|Dee",
    ]
  })
}

test "a closing that everyone used isn't part of their letter" with scenarios {
  names = ["Ann", "Bob", "Cy"]
  input = replies(names.map(name => [marsh, trains, "Yours faithfully,\n{name}"]))
  with_tool(() => {
    expect rows_by_name("--sign-offs -", input)
      == List.filled(1, "1|letter|{marsh}\n\n{trains}")
        + names.flat_map(name => ["1|unchanged|{name}", "1|signed|Yours faithfully, {name}|{name}"])
  })
}

test "a sign-off is under no question, and isn't an answer" with scenarios {
  input = replies([
    [on_route, "No.", on_survey, "Best wishes,\nAnn Lee"],
    ["Q1. Yes.", "Q2. A cycle lane.", "Regards", "Bob Tan"],
    [on_route, on_survey, "Sincerely, Cy Young"],
  ])
  with_tool(() => {
    expect rows_by_question("--sign-offs", input, "{on_route}\n\n{on_survey}") == [
      "all|2|2|question|{on_route}|1",
      "all|1|1|question|{on_survey}|2",
      "individual|added|No.|a.mbox:1|1",
      "individual|signed|Best wishes, Ann Lee|a.mbox:1",
      "individual|added|Yes.|a.mbox:16|1",
      "individual|added|A cycle lane.|a.mbox:16|2",
      "individual|signed|Regards Bob Tan|a.mbox:16",
      "individual|empty|a.mbox:30",
      "individual|signed|Sincerely, Cy Young|a.mbox:30",
    ]
  })
}

test "colleagues with one address aren't a campaign" with scenarios {
  sent = [("Ann", "Build it soon."), ("Bob", "Save the marsh."), ("Cy", "Try a tunnel.")]
  input = replies(sent.map(((name, text)) => [text, "Best regards,\n{name}", office]))
  with_tool(() => {
    expect rows_by_name("--sign-offs -", input) == sent.flat_map(((name, text)) => [
      "individual|added|{text}|{name}",
      "individual|signed|Best regards, {name} {office}|{name}",
    ])
  })
}

test "other closings, and those that are quoted or inside a paragraph, are read as before"
    with scenarios {
  input = replies([
    ["Regardless of the cost, build it.", "Cheers,\nAnn"],
    ["Save the marsh.\nKind regards,\nBob"],
    ["Try a tunnel.", "> Yours faithfully,\n> The Ministry"],
    ["Q2. Sincerely, no.", "{on_lorries}\nRegards, Dee"],
  ])
  with_tool(() => {
    expect rows_by_name("--sign-offs -", input) == rows_by_name("-", input)
    expect rows_by_question("--sign-offs", input) == rows_by_question("", input)
  })
}

test "duplicates are as without --sign-offs" with scenarios {
  (ann, robert, bob) = (
    mail("ann", ["Build it soon.", "Yours truly,\nAnn Lee"], id: 1),
    mail("bob", ["Save the marsh.", "Regards, Robert Tan"]),
    mail("bob", ["Save the marsh.", "Regards, Bob"]),
  )
  cy = mail("cy", ["Regards, Cy"], id: 3) + mail("cy", ["Regards, Cy", "Scanned."], id: 3)
  with_tool(() => {
    expect rows_by_name("--sign-offs -", ann + each(bob + robert, robert + bob) + ann + cy) == [
      "individual|added|Build it soon.|ann",
      "individual|signed|Yours truly, Ann Lee|ann",
      "individual|added|Save the marsh.|bob",
      "individual|signed|Regards, Bob|bob",
      "individual|added|Save the marsh.|bob",
      "individual|signed|Regards, Robert Tan|bob",
      "individual|empty|cy",
      "individual|signed|Regards, Cy Scanned.|cy",
      "individual|warning|{copies_differ}|cy",
    ]
  })
}

test "answers below a sign-off are still answers" with scenarios {
  (gap, heading) = (each("\n", "\n\n"), each("{on_survey}", "Q2. {on_survey}"))
  input = replies([
    ["Q1. No.", "Regards,\nAnn{gap}{heading}{gap}It is thin.", "Q3. By day.", "Regards, A. Lee"],
  ])
  with_tool(() => {
    expect rows_by_question("--sign-offs", input)[3..] == [
      "individual|added|No.|a.mbox:1|1",
      "individual|added|It is thin.|a.mbox:1|2",
      "individual|added|By day.|a.mbox:1|3",
      "individual|signed|Regards, Ann Regards, A. Lee|a.mbox:1",
    ]
  })
}

test "a question that begins with a closing isn't one" with scenarios {
  question = "Regards the route, do you agree?"
  with_tool(() => {
    expect rows_by_question("--sign-offs", replies([[question, "No."]]), question)[1..]
      == ["individual|added|No.|a.mbox:1|1"]
  })
}

test "a label inside a sign-off still warns" with scenarios {
  with_tool(() => {
    expect rows_by_question("--sign-offs", replies([["Regards,\nAnn\nQ2. No."]]))[4..] == [
      "individual|signed|Regards, Ann Q2. No.|a.mbox:1",
      "individual|warning|Question 2 may start inside a paragraph|a.mbox:1",
    ]
  })
}

test "ignored paragraphs are left out of a sign-off, but may start one" with scenarios {
  input = mail("ann", ["Banner.", "No.", "Regards,", "Ann", "Scanned.", "Eastwick"], id: 1)
  with_tool(() => {
    scenarios.write_file("i.txt", "Banner.\n\nRegards,\n\nScanned.")
    scenarios.write_file("q.txt", our_questions)
    rows = rows_by_name("--sign-offs --ignore i.txt -" + each("", " --questions q.txt"), input)
    expect rows.filter(row => not row.starts_with("all|"))
      == ["individual|added|No.|ann", "individual|signed|Ann Eastwick|ann"]
  })
}

test "a postscript is still an addition, or a part of the letter" with scenarios {
  input = replies([
    [marsh, "Regards, Ann", "P.S. {birds}"],
    [marsh, "Regards,", "Bob", office, "P.S. {birds}"],
    [marsh, "Regards, Cy", "P.S. {birds}", "PPS {watched}"],
  ])
  with_tool(() => {
    expect rows_by_name("--sign-offs -", input) == [
      "1|letter|{marsh}\n\nP.S. {birds}",
      "1|unchanged|Ann",
      "1|signed|Regards, Ann|Ann",
      "1|unchanged|Bob",
      "1|signed|Regards, Bob {office}|Bob",
      "1|added|PPS {watched}|Cy",
      "1|signed|Regards, Cy|Cy",
    ]
  })
}

test "signing a cover note doesn't take the letter below it out of its campaign" with scenarios {
  input = replies([
    [marsh, trains],
    [marsh, trains],
    ["Please see below.", "Regards,\nCy", marsh, trains, "Yours truly,\nCy Young"],
  ])
  with_tool(() => {
    expect rows_by_name("--sign-offs -", input)[3..]
      == ["1|added|Please see below.|Cy", "1|signed|Regards, Cy Yours truly, Cy Young|Cy"]
  })
}

// Returns a sign-off whose address may be long, may be shared, and may even be a letter's
// paragraph. One of ten words or more is in capitals, or it would be prose.
fn drawn_sign_off(edit rng: random.Rng) -> List<Text> {
  closing = ["Regards", "yours truly,", "Sincerely, Ann"][rng.below(3)]
  address = stock_answer(edit rng)
    .map(text => if length_of([text]) < 10 { text } else { text.upper_ascii() })
  List.filled(1, "{closing}") + address + List.filled(rng.below(2), "{office}")
}

// A sign-off moves the lines below it, so the sources are left out.
fn sheet_without_sources(sent: [Draft], arguments: Str) -> List<Row> {
  input = sent.map(draft => draft.written()).join("")
  sheet_of("--min-senders 2 - {arguments}", input).map(row => row.without_source())
}

test "signing changes nothing in the table but the signed rows" (seed: u64, has_questions: Bool)
    with scenarios {
  var rng = random.new(seed)
  var sent = drafts(edit rng)

  // This is another copy of the first message, which says something else.
  sent.push(Draft { ..sent[0], answers: sent[1].answers })
  var signed = copy sent, expected = Map<Text, List<Text>>()
  for edit draft in signed {
    if rng.below(5) == 0 { continue }
    sign_off = drawn_sign_off(edit rng)
    draft.answers[if has_questions { rng.below(5) } else { 4 }] += sign_off
    edit whole = expected.get_or_insert("{draft.id}", [])
    whole += sign_off.filter(text => not whole.has(text))
  }

  arguments = if has_questions { "--questions q.txt" } else { "" }
  with_tool(() => {
    scenarios.write_file("q.txt", six_questions)
    rows = sheet_without_sources(signed, "--sign-offs {arguments}")
    expect rows.filter(row => row.kind != "signed") == sheet_without_sources(sent, arguments)

    shown = rows.filter(row => row.kind == "signed")
    expect shown.all(row => row.question is none)
    expect shown.map(row => (copy row.subject, copy row.text)).sorted()
      == expected.map((id, texts) => (copy id, texts.join(" "))).sorted()
  })
}

test "views below a sign-off are the sender's own, and so is a letter below a cover note"
    with scenarios {
  letter: List<Text> = ["Dear Minister,", marsh, trains]
  input = replies([
    letter + ["Yours sincerely,\nAnn Lee, Head of Planning and Transport."],
    letter + ["Regards, Bob", "Actually I support the bypass."],
    letter + ["Kind regards,\nCy", "Sent from my iPhone"],
    ["Kind regards,\nDee"] + letter,
    ["Best wishes for the new year."] + letter,
    letter + ["Yours sincerely,\nFlo\nP.S. My farm floods each winter."],
  ])
  with_tool(() => {
    expect rows_by_name("--sign-offs -", input) == [
      "1|letter|{letter.join("\n\n")}",
      "1|unchanged|Ann",
      "1|signed|Yours sincerely, Ann Lee, Head of Planning and Transport.|Ann",
      "1|added|Actually I support the bypass.|Bob",
      "1|signed|Regards, Bob|Bob",
      "1|unchanged|Cy",
      "1|signed|Kind regards, Cy Sent from my iPhone|Cy",
      "1|unchanged|Dee",
      "1|signed|Kind regards, Dee|Dee",
      "1|added|Best wishes for the new year.|Ed",
      "1|added|Yours sincerely, Flo P.S. My farm floods each winter.|Flo",
    ]
  })
}

test "prose near a closing is an answer, and an address above a signed footer isn't"
    with scenarios {
  footer: List<Text> = [
    "CAUTION: This email came from outside the ministry. Do not click links or open attachments.",
    "Regards, IT Helpdesk",
  ]
  letter: List<Text> = [marsh, trains, "Q1. No."]
  input = replies([
    ["My response is below.", "Kind regards,\nAnn"] + letter + ["Yours sincerely,\nAnn"],
    letter + ["Yours sincerely,\nBob"],
    letter + ["Yours sincerely,\nCy"],
    ["Q1. Yes.", "Q2.", "Kind regards,", "Dee Cole", "1 High Street"] + footer,
    ["Q1.", "Sincerely hope you drop it."],
  ])
  with_tool(() => {
    scenarios.write_file("i.txt", footer.join("\n\n"))
    expect rows_by_question("--sign-offs --ignore i.txt", input, "{on_route}\n\n{on_survey}") == [
      "all|5|5|question|{on_route}|1",
      "all|0|0|question|{on_survey}|2",
      "1|3|3|letter|{marsh}\n\n{trains}",
      "1|letter|No.|1",
      "1|added|My response is below.|a.mbox:1",
      "1|signed|Kind regards, Ann Yours sincerely, Ann|a.mbox:1",
      "1|unchanged|a.mbox:21",
      "1|signed|Yours sincerely, Bob|a.mbox:21",
      "1|unchanged|a.mbox:36",
      "1|signed|Yours sincerely, Cy|a.mbox:36",
      "individual|added|Yes.|a.mbox:51|1",
      "individual|signed|Kind regards, Dee Cole 1 High Street|a.mbox:51",
      "individual|added|Sincerely hope you drop it.|a.mbox:71|1",
    ]
  })
}

test "a long address between two closings is signed, and ten lower-case words aren't"
    with scenarios {
  sent = [("Ann", "No."), ("Bob", "Build it."), ("Cy", "Too dear.")]
  floods = "my farm floods every winter and nobody ever listens anyway"
  input = replies(
    sent.map(((name, text)) => [text, "Kind regards,", name, office, "Regards,", name])
      + [["Stop.", "Regards, Dee", floods], ["Best wishes, Ed", "Chair of the Eastwick Society."]]
  )
  with_tool(() => {
    expect rows_by_name("--sign-offs -", input)
      == sent.flat_map(((name, text)) => [
        "individual|added|{text}|{name}",
        "individual|signed|Kind regards, {name} {office} Regards, {name}|{name}",
      ])
        + [
          "individual|added|Stop.|Dee",
          "individual|added|{floods}|Dee",
          "individual|signed|Regards, Dee|Dee",
          "individual|empty|Ed",
          "individual|signed|Best wishes, Ed Chair of the Eastwick Society.|Ed",
        ]
  })
}

test "a repeated answer is kept, even if a copy that was cut short is read first" with scenarios {
  whole: List<Text> = [on_route, "No.", on_lorries, "No.", on_survey, "It is thin."]
  (cut_short, full) = (mail("ann", whole[..2], id: 1), mail("ann", whole, id: 1))
  with_tool(() => {
    expect sheet_of("-", each(cut_short + full, full + cut_short)).map(row => row.text)
      == whole + [copies_differ]
  })
}

test "so is a repeated paragraph of a sign-off" with scenarios {
  whole: List<Text> = ["Regards,", "Ann", marsh, "Sincerely,", "Ann"]
  with_tool(() => {
    expect rows_by_name(
      "--sign-offs -",
      mail("ann", whole[..3], id: 1) + mail("ann", whole, id: 1),
    )[1] == "individual|signed|Regards, Ann Sincerely, Ann|ann"
  })
}

test "a question's number isn't an answer to the question before" with scenarios {
  input = replies([
    ["1. {on_route}", "2. {on_survey}", "It is thin."],
    ["1) {on_route}\nNo.", "2) {on_survey}"],
    ["> 1. {on_route}", "> 2. {on_survey}"],
    [on_route, "1. It costs too much.", "2. It floods."],
    [on_route, "Out of ten I give it 2. {on_survey} Poor."],
  ])
  with_tool(() => {
    expect rows_by_question("", input, "{on_route}\n\n{on_survey}") == [
      "all|3|3|question|{on_route}|1",
      "all|2|2|question|{on_survey}|2",
      "individual|added|It is thin.|a.mbox:1|2",
      "individual|added|No.|a.mbox:13|1",
      "individual|empty|a.mbox:24",
      "individual|added|1. It costs too much.|a.mbox:34|1",
      "individual|added|2. It floods.|a.mbox:34|1",
      "individual|added|Out of ten I give it 2.|a.mbox:46|1",
      "individual|added|Poor.|a.mbox:46|2",
    ]
  })
}

// The ways to head an answer, where # is the question's number and WORDING is the question.
table Style       | form: Str {
  bare            | "WORDING"
  label           | "Q#."
  labeled         | "Question #: WORDING"
  numbered        | "#. WORDING"
  bracketed       | "#)\nWORDING"
  quoted          | "> WORDING"
  quoted_numbered | "> #.\n> WORDING"
}

data Slot { style: Style, is_answered: Bool }

test "a question counts just those who answered it, however they headed it" (sent: List<[Slot; 3]>)
    with scenarios {
  wordings = [on_route, on_survey, on_lorries]
  input = List.filled_by(sent.size, person => {
    var paragraphs = List<Text>()
    for at, slot in sent[person] {
      paragraphs.push(slot.style.form.replace("#", "{at + 1}").replace("WORDING", wordings[at]))
      if slot.is_answered { paragraphs.push("{at + 1}. No.") }
    }

    mail("person{person}", paragraphs, id: 1)
  })

  with_tool(() => {
    rows = rows_by_question("", input.join(""))
    for at, wording in wordings {
      count = sent.count(slots => slots[at].is_answered)
      expect rows[at] == "all|{count}|{count}|question|{wording}|{at + 1}"
    }

    expect rows.count(row => row.contains("|added|"))
      == sent.sum(slots => slots.count(slot => slot.is_answered))
  })
}

test "moving the letter's breaks is no change, with or without a paragraph of one's own"
    with scenarios {
  letter: List<Text> = [marsh, "The otters would die. Our homes would flood.", trains]
  moved: List<Text> = ["{marsh} The otters would die.", "Our homes would flood. {trains}"]
  with_tool(() => {
    expect rows_by_name("-", replies(List.filled(4, letter) + [moved, moved + [watched]]))[5..]
      == ["1|unchanged|Ed", "1|added|{watched}|Flo"]
  })
}

test "leaving a blank empty is no change" with scenarios {
  fillers = ["Ann says ", "Bob writes ", "Cy adds ", ""]
  input = replies(fillers.map(words => ["Dear Minister, please take note: {words}{marsh}", trains]))
  with_tool(() => {
    rows = sheet_of("-", input)
    expect rows[0].text == "Dear Minister, please take note: ___ {marsh}\n\n{trains}"
    expect rows[1..].map(row => row.kind) == ["edited", "edited", "edited", "unchanged"]
  })
}

test "people who all send the same words are unchanged, wherever each puts the breaks" (
  gaps: [List<u8>; 3],
) with scenarios {
  letter = "Minister, {marsh} Stop. {birds} Stop. {trains}"
  texts = gaps.map(drawn => {
    var written: List<Text> = letter.words().map(word => "{word}")
    for gap in drawn { written[Int(gap) % written.size].add("\n\n") }
    List.filled(1, written.join(" "))
  })

  with_tool(() => {
    rows = sheet_of("-", replies(texts))
    expect rows[0].text.words().list() == letter.words().list()
    expect rows[1..].map(row => row.kind) == List.filled(3, "unchanged")
  })
}
