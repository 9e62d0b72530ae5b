// Finding the questions and their labels, and counting who answered each.
import server/scenarios { run_command }
import ../main { Row, rows_by_question, sheet_of, with_questions, with_tool }
import ../samples { birds, marsh }
import ./drafts { Digit }
import ./mailboxes {
  in_two_versions, mail, on_lorries, on_route, on_survey, replies, two_questions, two_versions,
}

test "people who repeat our questions aren't a campaign" with scenarios {
  birds_counted = "It counted the birds in January, when most of them are still in Africa."
  input = replies([
    [
      "Dear Minister,",
      on_route,
      "No.",
      "My farm floods.",
      on_survey,
      "It is thin.",
      "{on_lorries}\n",
    ],
    ["{on_route}\nYes.\n{on_survey.replace(" survey", "\nsurvey")}\n{birds_counted}\n{on_lorries}"],
    ["{on_survey} It seems fair. {on_route} No.", on_lorries],
    ["Keep the marsh."],
  ])
  with_tool(() => {
    expect run_command(with_questions(input)).stdout == """
      Campaign    Senders  Responses  Letter
      individual        4          4

      Question  Senders  Responses  Wording
      1               3          3  Do you agree with the route?
      2               3          3  What do you think of the environmental survey o…
      3               0          0  Should lorries use the old road?

      === Individual responses: 4 senders ===

      Ann Lee <ann@example.org> | 2027-01-04T10:00:00Z | Road | a.mbox:1
        added      Dear Minister,
        added      [Q1] No.
        added      [Q1] My farm floods.
        added      [Q2] It is thin.

      Bob Tan <bob@example.org> | 2027-01-05T10:00:00Z | Road | a.mbox:22
        added      [Q1] Yes.
        added      [Q2] It counted the birds in January, when most of them are still
                   in Africa.

      Cy Young <cy@example.org> | 2027-01-06T10:00:00Z | Road | a.mbox:35
        added      [Q1] No.
        added      [Q2] It seems fair.

      Dee Cole <dee@example.org> | 2027-01-07T10:00:00Z | Road | a.mbox:45
        added      Keep the marsh.

      """
  })
}

test "labels start questions, and only warn inside a paragraph" with scenarios {
  input = replies([
    ["Q1. No.", "Question 3)", "Only by day. Q2: {on_survey} It is thin."],
    ["Question 1: Yes. Q2. It seems fair, as I said.", "Q4. Build it soon."],
    ["Q1) No.", "Question 2 is biased.", "Should lorries use the new road? Never."],
  ])
  with_tool(() => {
    expect rows_by_question("", input) == [
      "all|3|3|question|{on_route}|1",
      "all|1|1|question|{on_survey}|2",
      "all|1|1|question|{on_lorries}|3",
      "individual|added|No.|a.mbox:1|1",
      "individual|added|It is thin.|a.mbox:1|2",
      "individual|added|Only by day.|a.mbox:1|3",
      "individual|added|Yes. Q2. It seems fair, as I said.|a.mbox:13|1",
      "individual|added|Q4. Build it soon.|a.mbox:13|1",
      "individual|warning|Question 2 may start inside a paragraph|a.mbox:13",
      "individual|added|No.|a.mbox:23|1",
      "individual|added|Question 2 is biased.|a.mbox:23|1",
      "individual|added|Should lorries use the new road? Never.|a.mbox:23|1",
    ]
  })
}

test "one question may begin with another, or with its own label" with scenarios {
  (agree, why, more) =
    ("Do you agree?", "Do you agree? If not say why.", "Question 3: Is there anything else?")
  input = replies([["{agree} Yes. {why} It costs too much. {more} Keep the marsh."]])
  with_tool(() => {
    expect rows_by_question("", input, "{agree}\n\n{why}\n\n{more}\n") == [
      "all|1|1|question|{agree}|1",
      "all|1|1|question|{why}|2",
      "all|1|1|question|{more}|3",
      "individual|added|Yes.|a.mbox:1|1",
      "individual|added|It costs too much.|a.mbox:1|2",
      "individual|added|Keep the marsh.|a.mbox:1|3",
    ]
  })
}

test "the start of the HTML isn't under the plain version's last question" with scenarios {
  html = "<p>My farm floods each winter.</p><p>Q2. It is thin.</p>"
  input = mail("ann", in_two_versions("Q1. No.", html), content_type: two_versions)
  with_tool(() => {
    expect rows_by_question("", input)[3..] == [
      "individual|added|My farm floods each winter.|a.mbox:1",
      "individual|added|No.|a.mbox:1|1",
      "individual|added|It is thin.|a.mbox:1|2",
    ]
  })
}

test "a question's number isn't an answer to the question before" with scenarios {
  input = replies([
    ["1. {on_route}", "2. {on_survey}", "It is thin."],
    ["1) {on_route}\nNo.", "2) {on_survey}"],
    ["> 1. {on_route}", "> 2. {on_survey}"],
    [on_route, "1. It costs too much.", "2. It floods."],
    [on_route, "Out of ten I give it 2. {on_survey} Poor."],
  ])
  with_tool(() => {
    expect rows_by_question("", input, "{on_route}\n\n{on_survey}") == [
      "all|3|3|question|{on_route}|1",
      "all|2|2|question|{on_survey}|2",
      "individual|added|It is thin.|a.mbox:1|2",
      "individual|added|No.|a.mbox:13|1",
      "individual|empty|a.mbox:24",
      "individual|added|1. It costs too much.|a.mbox:34|1",
      "individual|added|2. It floods.|a.mbox:34|1",
      "individual|added|Out of ten I give it 2.|a.mbox:46|1",
      "individual|added|Poor.|a.mbox:46|2",
    ]
  })
}

test "2: and (2) aren't labels, so they're answers to the question before" with scenarios {
  input = replies([
    ["1. Do you support the bypass?", "2: What else should we consider?", "Trains."],
    ["Q1: Do you support the bypass?", "No.", "(2) What else should we consider?"],
  ])
  with_tool(() => {
    expect run_command(with_questions(input, two_questions)).stdout == """
      Campaign    Senders  Responses  Letter
      individual        2          2

      Question  Senders  Responses  Wording
      1               2          2  Do you support the bypass?
      2               1          1  What else should we consider?

      === Individual responses: 2 senders ===

      Ann Lee <ann@example.org> | 2027-01-04T10:00:00Z | Road | a.mbox:1
        added      [Q1] 2:
        added      [Q2] Trains.

      Bob Tan <bob@example.org> | 2027-01-05T10:00:00Z | Road | a.mbox:13
        added      [Q1] No.
        added      [Q1] (2)

      """
  })
}

// The ways to head an answer, where # is the question's number and WORDING is the question.
table Style       | form: Str {
  bare            | "WORDING"
  label           | "Q#."
  labeled         | "Question #: WORDING"
  numbered        | "#. WORDING"
  bracketed       | "#)\nWORDING"
  quoted          | "> WORDING"
  quoted_numbered | "> #.\n> WORDING"
}

data Slot { style: Style, is_answered: Bool }

test "a question counts just those who answered it, however they headed it" (sent: List<[Slot; 3]>)
    with scenarios {
  wordings = [on_route, on_survey, on_lorries]
  input = List.filled_by(sent.size, person => {
    var paragraphs = List<Text>()
    for at, slot in sent[person] {
      paragraphs.push(slot.style.form.replace("#", "{at + 1}").replace("WORDING", wordings[at]))
      if slot.is_answered { paragraphs.push("{at + 1}. No.") }
    }

    mail("person{person}", paragraphs, id: 1)
  })

  with_tool(() => {
    rows = rows_by_question("", input.join(""))
    for at, wording in wordings {
      count = sent.count(slots => slots[at].is_answered)
      expect rows[at] == "all|{count}|{count}|question|{wording}|{at + 1}"
    }

    expect rows.count(row => row.contains("|added|"))
      == sent.sum(slots => slots.count(slot => slot.is_answered))
  })
}

// A copy of one of a few messages, which has some of a few answers under any of the questions.
data Form { sender: Digit, id: Digit, answers: List<(Digit, Digit)> }

fn Form.paragraphs(self) -> List<(Int, Text)> {
  texts: List<Text> = ["No.", marsh, birds, "> Say why."]
  @answers.map(((question, text)) => (1 + question % 3, texts[text]))
}

fn Form.written(self) -> Text {
  paragraphs = @paragraphs().flat_map(((question, text)) => ["Q{question}.", text])
  mail("person{@sender}", paragraphs, id: @id)
}

fn sheet_of_forms(forms: [Form]) -> List<Row> {
  sheet_of("--min-senders 2 {with_questions(forms.map(form => form.written()).join(""))}")
}

fn counts_in(rows: [Row]) -> List<Row> { rows.filter(row => row.kind is "question" | "letter") }

test "words are shown and counted under their own questions, in any order of copies" (
  forms: List<Form>,
) with scenarios {
  with_tool(() => {
    rows = sheet_of_forms(forms)
    expect counts_in(rows) == counts_in(sheet_of_forms(forms.reversed()))
    for row in rows.filter(row => row.kind is "added" | "edited") {
      own = forms
        .filter(form => "person{form.sender}" == row.author)
        .flat_map(form => form.paragraphs())
      for text in row.text.split_text("\n\n") { expect own.has((row.question else 0, text)) }
    }

    for question in 1..=3 {
      answered = forms.filter(form => {
        form.paragraphs().any(((number, text)) => number == question and not text.starts_with(">"))
      })

      expect rows[question - 1].senders == Set.of(answered.map(form => form.sender)).size
      expect rows[question - 1].responses
        == Set.of(answered.map(form => (form.sender, form.id))).size
    }
  })
}
