// Finding letters, and what each sender did to them.
import server/scenarios { run_command }
import ../main { Row, rows_by_name, sheet_of, with_tool }
import ../samples { birds, bypass, lorries, marsh, trains }
import ./mailboxes { against_bypass, mail, replies, watched }

type Habit = copies | sends_twice | adds_a_story | changes_a_word | writes_their_own
data Person { is_in_favor: Bool, habit: Habit = :copies, is_in_both_mailboxes: Bool = false }

fn letter_for(is_in_favor: Bool) -> List<Text> {
  if is_in_favor { ["Dear Minister,", lorries, bypass] } else { ["Dear Minister,", marsh, birds] }
}

fn with_first_word(word: Str, paragraph: Str) -> Text {
  word + paragraph[paragraph.find_or_end(' ')..]
}

fn Person.writes(self, name: Str) -> List<Text> {
  letter = letter_for(@is_in_favor)
  story = "From {name}'s house I see {name}'s field."
  match @habit {
    :copies | :sends_twice => letter
    :adds_a_story => [letter[0], letter[1], story, letter[2]]
    :changes_a_word => [letter[0], letter[1], with_first_word(name, letter[2])]
    :writes_their_own => [story]
  }
}

fn Person.message_count(self) -> Int {
  if @habit == :sends_twice { 2 } else { 1 }
}

// Returns the rows for the people on one side, worked out from what each is known to have done.
fn expected_rows(campaign: Str, side: [(Text, Person)]) -> List<Row> {
  members = side.map(((_, person)) => person).filter(person => person.habit != :writes_their_own)
  var letter = letter_for(members[0].is_in_favor)
  if 2 * members.count(person => person.habit == :changes_a_word) >= members.size {
    letter[2] = with_first_word("___", letter[2])
  }

  responses = members.sum(person => person.message_count())
  var rows: List<Row> = [
    Row { campaign, senders: members.size, responses, kind: "letter", text: letter.join("\n\n") },
  ]
  for (author, person) in side {
    group = if person.habit == :writes_their_own { "individual" } else { campaign }
    unchanged = Row { campaign: group, kind: "unchanged", author }
    own = person.writes(author).filter(text => not letter.has(text))
    for _ in 0..person.message_count() {
      if own.is_empty() { rows.push(unchanged) }
      for text in own {
        kind = if text.starts_with("From") { "added" } else { "edited" }
        rows.push(Row { ..unchanged, kind, text })
      }
    }
  }

  rows
}

test "the table says what each person did" (others: List<Person>) with scenarios {
  // Each side has three faithful senders, and one more person breaks any tie between the sides.
  var people = others + List.filled_by(6, at => Person { is_in_favor: at < 3 })
  members = people.filter(person => person.habit != :writes_their_own)
  larger_side = 2 * members.count(person => person.is_in_favor) > members.size
  people.push(Person { is_in_favor: larger_side })
  named = List.filled_by(people.size, at => ("person{at}", people[at]))

  var first = "", second = ""
  for (name, person) in named {
    for id in 0..person.message_count() {
      first.add(mail(name, person.writes(name), id: id))
      if person.is_in_both_mailboxes { second.add(mail(name, person.writes(name), id: id)) }
    }
  }

  expected = expected_rows("1", named.filter(((_, person)) => person.is_in_favor == larger_side))
    + expected_rows("2", named.filter(((_, person)) => person.is_in_favor != larger_side))
  with_tool(() => {
    scenarios.write_file("first", first)
    rows =
      sheet_of("first -", second).map(row => Row { ..row, changes: "", subject: "", source: "" })
    expect rows.sorted_by(row => "{row}") == expected.sorted_by(row => "{row}")
  })
}

fn questionnaire(answers: [Text]) -> List<Text> {
  questions: List<Text> = [
    "Should the new road cross the last salt marsh?",
    "Should the old railway be reopened in its place?",
    "Should the island's ferry stop running in winter?",
  ]
  List.filled_by(3, at => "{questions[at]}\n\n{answers[at]}")
}

test "a changed answer is shown, even if the letter has that word elsewhere" with scenarios {
  faithful =
    ["ann", "bob", "cat"].map(name => mail(name, questionnaire(["No", "Yes", "No"]), id: 1))
  input = faithful.join("") + mail("dee", questionnaire(["No", "Yes", "Yes"]), id: 1)
  with_tool(() => {
    expect run_command("-", input: input).stdout.contains(`running in winter? [-No-] {+Yes+}`)
  })
}

test "moving the letter's breaks is no change, with or without a paragraph of one's own"
    with scenarios {
  letter: List<Text> = [marsh, "The otters would die. Our homes would flood.", trains]
  moved: List<Text> = ["{marsh} The otters would die.", "Our homes would flood. {trains}"]
  with_tool(() => {
    expect rows_by_name("-", replies(List.filled(4, letter) + [moved, moved + [watched]]))[5..]
      == ["1|unchanged|Ed", "1|added|{watched}|Flo"]
  })
}

test "leaving a blank empty is no change" with scenarios {
  fillers = ["Ann says ", "Bob writes ", "Cy adds ", ""]
  input = replies(fillers.map(words => ["Dear Minister, please take note: {words}{marsh}", trains]))
  with_tool(() => {
    rows = sheet_of("-", input)
    expect rows[0].text == "Dear Minister, please take note: ___ {marsh}\n\n{trains}"
    expect rows[1..].map(row => row.kind) == ["edited", "edited", "edited", "unchanged"]
  })
}

test "people who all send the same words are unchanged, wherever each puts the breaks" (
  gaps: [List<u8>; 3],
) with scenarios {
  letter = "Minister, {marsh} Stop. {birds} Stop. {trains}"
  texts = gaps.map(drawn => {
    var written: List<Text> = letter.words().map(word => "{word}")
    for gap in drawn { written[Int(gap) % written.size].add("\n\n") }
    List.filled(1, written.join(" "))
  })

  with_tool(() => {
    rows = sheet_of("-", replies(texts))
    expect rows[0].text.words().list() == letter.words().list()
    expect rows[1..].map(row => row.kind) == List.filled(3, "unchanged")
  })
}

fn rows_by_source(texts: [List<Text>]) -> List<Text> {
  scenarios.write_file("a.mbox", replies(texts))
  sheet_of("a.mbox").map(row => row.by_source())
}

test "swapping a Yes and a No is rearranged, and dropping a paragraph is omitted" with scenarios {
  waders = "Thousands of wading birds winter there and have nowhere else to go."
  letter: List<Text> = [against_bypass, "No.", waders, "Yes.", trains]
  swapped: List<Text> = [against_bypass, "Yes.", waders, "No.", trains]
  changes = `… marsh on our coast. [-No.-] {+Yes.+} Thousands of wading birds … nowhere else to go.`
    + ` [-Yes.-] {+No.+} Please spend the money …`
  with_tool(() => {
    expect rows_by_source(List.filled(4, letter) + [swapped, letter[..4]]) == [
      "1|6|6|letter|{letter.join("\n\n")}",
      "1|unchanged|a.mbox:1",
      "1|unchanged|a.mbox:17",
      "1|unchanged|a.mbox:33",
      "1|unchanged|a.mbox:49",
      "1|rearranged|{changes}|a.mbox:65",
      "1|omitted|paragraph 5|a.mbox:81",
    ]
  })
}

test "a moved break isn't shown beside a changed word, or around an added paragraph"
    with scenarios {
  letter: List<Text> = [against_bypass, "The otters would die. Our homes would flood.", trains]
  start = "{against_bypass} The otters would die."
  edited: List<Text> = [start, "Our farms would flood. {trains}"]
  extended: List<Text> = [start, "I have seen them.", "Our homes would flood. {trains}"]
  changes = `… otters would die. Our [-homes-] {+farms+} would flood. Please spend …`
  with_tool(() => {
    expect rows_by_source(List.filled(4, letter) + [edited, extended]) == [
      "1|6|6|letter|{letter.join("\n\n")}",
      "1|unchanged|a.mbox:1",
      "1|unchanged|a.mbox:13",
      "1|unchanged|a.mbox:25",
      "1|unchanged|a.mbox:37",
      "1|edited|{edited.join("\n\n")}|{changes}|a.mbox:49",
      "1|added|I have seen them.|a.mbox:59",
    ]
  })
}
