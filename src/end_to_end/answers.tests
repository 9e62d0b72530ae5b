// Campaigns with --questions, where only long answers make a letter.
import random
import server/scenarios { run_command }
import ../main { Row, rows_by_question, sheet_of, with_questions, with_tool }
import ../samples { filler }
import ./drafts { Draft, drafts, length_of }
import ./mailboxes {
  mail, on_lorries, on_route, on_survey, opposed, replies, respondents, six_questions, winter,
}

const railway = "A path beside the old railway line would serve both schools."

// Returns the first text as the answer to question 1, the second to question 2, and so on.
fn labeled(answers: [Text]) -> List<Text> {
  List.filled_by(answers.size, at => "Q{at + 1}. {answers[at]}")
}

// Returns the rows that come after those of the six questions.
fn rows_for(texts: [List<Text>]) -> List<Text> {
  rows_by_question("", replies(texts), six_questions)[6..]
}

test "shared answers make a campaign" with scenarios {
  start: List<Text> = ["{on_route}\n{opposed}", "{on_survey}\n{winter}"]
  input = replies([
    start + [on_lorries],
    start + ["{on_lorries}\nNot past our school."],
    ["I live nearby.", start[0], start[1], on_lorries],
    ["{on_route}\nYes.", on_survey, "{on_lorries}\nNo."],
  ])
  with_tool(() => {
    expect run_command(with_questions(input)).stdout == """
      Campaign    Senders  Responses  Letter
      1                 3          3  I oppose the new road because it would drain th…
      individual        1          1

      Question  Senders  Responses  Wording
      1               4          4  Do you agree with the route?
      2               3          3  What do you think of the environmental survey o…
      3               2          2  Should lorries use the old road?

      === Campaign 1: 3 senders ===
        1.         [Q1] I oppose the new road because it would drain the last salt
                   marsh.
        2.         [Q2] The survey was made in winter and so it missed every nesting
                   bird.

      Ann Lee <ann@example.org> | 2027-01-04T10:00:00Z | Road | a.mbox:1
        unchanged

      Bob Tan <bob@example.org> | 2027-01-05T10:00:00Z | Road | a.mbox:15
        added      [Q3] Not past our school.

      Cy Young <cy@example.org> | 2027-01-06T10:00:00Z | Road | a.mbox:30
        added      I live nearby.

      === Individual responses: 1 sender ===

      Dee Cole <dee@example.org> | 2027-01-07T10:00:00Z | Road | a.mbox:46
        added      [Q1] Yes.
        added      [Q3] No.

      """
  })
}

test "a campaign's answers are compared one question at a time" with scenarios {
  start: List<Text> = ["Dear Minister,", on_route, "No.", opposed, on_survey]
  january = winter.replace("winter", "January")
  input = replies([
    start + [winter, on_lorries, "No."],
    start + [winter, on_lorries, "No."],
    ["Dear Minister,", "Q2. {winter}", "Q1. No.", opposed, "Q3. No."],
    start + [winter, on_lorries, "Yes."],
    start + [january, on_lorries, "No."],
    start + [on_lorries, winter, "No."],
  ])
  changes = `The survey was made in [-winter-] {+January+} and so it missed …`
  with_tool(() => {
    expect rows_by_question("", input) == [
      "all|6|6|question|{on_route}|1",
      "all|5|5|question|{on_survey}|2",
      "all|6|6|question|{on_lorries}|3",
      "1|6|6|letter|Dear Minister,",
      "1|letter|No.\n\n{opposed}|1",
      "1|letter|{winter}|2",
      "1|letter|No.|3",
      "1|unchanged|a.mbox:1",
      "1|unchanged|a.mbox:23",
      "1|unchanged|a.mbox:45",
      "1|added|Yes.|a.mbox:61|3",
      "1|omitted|paragraph 5|a.mbox:61|3",
      "1|edited|{january}|{changes}|a.mbox:83|2",
      "1|omitted|paragraph 4|a.mbox:105|2",
      "1|added|{winter}|a.mbox:105|3",
    ]
  })
}

test "a letter goes by question, though most of its senders answered backward" with scenarios {
  answers = labeled(["No.", winter, "Yes.", "No.", railway, "No."])
  with_tool(() => {
    expect rows_for(List.filled(3, answers.reversed()) + [answers]) == [
      "1|4|4|letter|No.|1",
      "1|letter|{winter}|2",
      "1|letter|Yes.|3",
      "1|letter|No.|4",
      "1|letter|{railway}|5",
      "1|letter|No.|6",
      "1|unchanged|a.mbox:1",
      "1|unchanged|a.mbox:19",
      "1|unchanged|a.mbox:37",
      "1|unchanged|a.mbox:55",
    ]
  })
}

test "a campaign is found though its senders answered a question of their own in the middle"
    with scenarios {
  texts: List<List<Text>> =
    ["a", "b", "c"].map(topic => ["Q1. {opposed}", "Q3. {filler(topic, 90)}", "Q2. {winter}"])
  with_tool(() => {
    expect rows_for(texts)[..2] == ["1|3|3|letter|{opposed}|1", "1|letter|{winter}|2"]
  })
}

// Returns the rows of the letters and of what each person wrote.
fn sheet_of_drafts(messages: [Text]) -> List<Row> {
  sheet_of("--min-senders 2 {with_questions(messages.join(""), six_questions)}")
    .filter(row => row.kind is not "question" | "warning")
}

test "the table is the same in whatever order each person answers" (seed: u64) with scenarios {
  var rng = random.new(seed)
  var sent = drafts(edit rng)

  // This is another copy of the first message, which says something else.
  sent.push(Draft { ..sent[0], answers: sent[1].answers })
  shuffled = sent.map(draft => {
    var order: List<Int> = [1, 2, 3, 4]
    rng.shuffle(edit order)
    draft.written(order)
  })

  with_tool(() => {
    expect sheet_of_drafts(shuffled) == sheet_of_drafts(sent.map(draft => draft.written()))
  })
}

test "someone who sends a letter twice has one vote on its short answers" with scenarios {
  ann = labeled(["No.", winter, "No.", "No.", "Yes.", "Yes."])
  input = replies([
    ann,
    labeled(["Yes.", winter, "No.", "Yes.", "Yes.", "No."]),
    labeled(["Yes.", winter, "No.", "No.", "No.", "Yes."]),
    labeled(["Yes.", winter, "Yes.", "Yes.", "Yes.", "Yes."]),
  ]) + mail(respondents[0], ann, id: 5, day: 8)
  with_tool(() => {
    expect rows_by_question("", input, six_questions)[6..] == [
      "1|4|5|letter|Yes.|1",
      "1|letter|{winter}|2",
      "1|letter|No.|3",
      "1|letter|Yes.|5",
      "1|letter|Yes.|6",
      "1|added|No.|a.mbox:1|1",
      "1|omitted|paragraph 1|a.mbox:1|1",
      "1|added|No.|a.mbox:1|4",
      "1|added|Yes.|a.mbox:19|4",
      "1|added|No.|a.mbox:19|6",
      "1|omitted|paragraph 5|a.mbox:19|6",
      "1|added|No.|a.mbox:37|4",
      "1|added|No.|a.mbox:37|5",
      "1|omitted|paragraph 4|a.mbox:37|5",
      "1|added|Yes.|a.mbox:55|3",
      "1|omitted|paragraph 3|a.mbox:55|3",
      "1|added|Yes.|a.mbox:55|4",
      "1|added|No.|a.mbox:73|1",
      "1|omitted|paragraph 1|a.mbox:73|1",
      "1|added|No.|a.mbox:73|4",
    ]
  })
}

// Returns what the campaign's letter has under the question.
fn letter_answer(rows: [Row], campaign: Str, question: Int) -> List<Text> {
  rows
    .filter(row => row.campaign == campaign and row.kind == "letter")
    .filter(row => (row.question else 0) == question)
    .flat_map(row => row.text.split_text("\n\n").map(text => copy text))
}

fn campaigns_in(rows: [Row]) -> Set<Text> {
  Set.of(rows.filter(row => row.kind == "letter").map(row => row.campaign))
}

fn Draft.campaign_in(self, rows: [Row]) -> Text {
  rows.first_where(row => row.subject == "{@id}")?.campaign else panic("every message is listed")
}

test "a letter's short answer has just what over half of its senders put there" (seed: u64)
    with scenarios {
  var rng = random.new(seed)
  sent = drafts(edit rng)
  with_tool(() => {
    rows = sheet_of_drafts(sent.map(draft => draft.written()))
    for campaign in campaigns_in(rows) {
      members = sent.filter(draft => draft.campaign_in(rows) == campaign)
      everyone = Set.of(members.map(draft => draft.sender))
      for question in 0..=4 {
        answer = letter_answer(rows, campaign, question)
        if length_of(answer) >= 10 { continue }
        agreed = members.flat_map(draft => draft.answers[question]).filter(text => {
          writers = members.filter(draft => draft.answers[question].has(text))
          2 * Set.of(writers.map(draft => draft.sender)).size > everyone.size
        })

        expect Set.of(answer) == Set.of(agreed)
      }
    }
  })
}

const greeting = "Dear Sir or Madam,"

// Returns the rows of an individual who sent the greeting and these answers.
fn rows_of_individual(answers: [Text], line: Int) -> List<Text> {
  List.filled(1, "individual|added|{greeting}|a.mbox:{line}")
    + List.filled_by(answers.size, at => "individual|added|{answers[at]}|a.mbox:{line}|{at + 1}")
}

fn greeted(answers: [Text]) -> List<Text> { List.filled(1, "{greeting}") + labeled(answers) }

test "people who answer Yes and No aren't a campaign" with scenarios {
  sent: List<List<Text>> = [
    ["No.", "No.", "No.", "No.", "Yes.", "No."],
    ["No.", "No.", "No.", "Yes.", "Yes.", "Yes."],
    ["No.", "No.", "No.", "No.", "Yes.", "Yes."],
    ["No.", "No.", "Yes.", "No.", "Yes.", "No."],
  ]
  with_tool(() => {
    expect rows_for(sent.map(answers => greeted(answers)))
      == [0, 1, 2, 3].flat_map(at => rows_of_individual(sent[at], 1 + 20 * at))
  })
}

fn short_answers_with(survey: Str) -> List<Text> {
  ["No.", survey, "Only by day.", "No.", "Neither agree nor disagree.", "No."]
}

const nine_words = "The survey was made in winter and missed birds."

test "identical short answers aren't a campaign" with scenarios {
  answers = short_answers_with(nine_words)
  with_tool(() => {
    expect rows_for(List.filled(3, greeted(answers)))
      == [1, 21, 41].flat_map(line => rows_of_individual(answers, line))
  })
}

test "identical short answers are a campaign without --questions" with scenarios {
  letter = greeted(short_answers_with(nine_words))
  with_tool(() => {
    rows = sheet_of("-", replies(List.filled(3, letter)))
    expect rows.map(row => row.kind) == ["letter", "unchanged", "unchanged", "unchanged"]
    expect rows[0].senders == 3 and rows[0].text == letter.join("\n\n")
  })
}

test "only a letter's long answers decide who joins it" with scenarios {
  ten_words = "The survey was made in winter and missed every bird."
  thin = short_answers_with("It is thin.")
  texts = List.filled(3, greeted(short_answers_with(ten_words)))
    + [greeted(thin), labeled(["Yes.", ten_words])]
  campaign: List<Text> = [
    "1|4|4|letter|{greeting}",
    "1|letter|No.|1",
    "1|letter|{ten_words}|2",
    "1|letter|Only by day.|3",
    "1|letter|No.|4",
    "1|letter|Neither agree nor disagree.|5",
    "1|letter|No.|6",
    "1|unchanged|a.mbox:1",
    "1|unchanged|a.mbox:21",
    "1|unchanged|a.mbox:41",
    "1|omitted|paragraph 1|a.mbox:81",
    "1|added|Yes.|a.mbox:81|1",
    "1|omitted|paragraph 2|a.mbox:81|1",
    "1|omitted|paragraph 4|a.mbox:81|3",
    "1|omitted|paragraph 5|a.mbox:81|4",
    "1|omitted|paragraph 6|a.mbox:81|5",
    "1|omitted|paragraph 7|a.mbox:81|6",
  ]
  with_tool(() => {
    expect rows_for(texts) == campaign + rows_of_individual(thin, 61)
  })
}

fn campaign_of_each(sent: [Draft]) -> List<Text> {
  rows = sheet_of_drafts(sent.map(draft => draft.written()))
  sent.map(draft => draft.campaign_in(rows))
}

test "everyone is in the same campaign, or none, without their short answers" (seed: u64)
    with scenarios {
  var rng = random.new(seed)
  sent = drafts(edit rng)
  shortened = sent.map(draft => Draft {
    ..draft,
    answers: draft.answers.map(answer => answer.filter(_ => length_of(answer) >= 10)),
  })

  with_tool(() => { expect campaign_of_each(sent) == campaign_of_each(shortened) })
}

test "people who share only short answers aren't a campaign, whatever comments they add" (seed: u64)
    with scenarios {
  var rng = random.new(seed)
  shared = List.filled_by(5, question => filler("stock{question}-", 1 + rng.below(9)))
  sent = List.filled_by(8, id => {
    answers = List.filled_by(5, question => {
      var answer: List<Text> = [shared[question]]
      comment = filler("own{id}-{question}-", 1 + rng.below(12))
      if rng.below(4) > 0 { answer.insert(rng.below(2), comment) }
      answer
    })

    Draft { sender: id, id, answers }
  })

  with_tool(() => {
    expect campaign_of_each(sent).all(campaign => campaign == "individual")
  })
}
