// Setting sign-offs apart with --sign-offs.
import random
import server/scenarios { run_command }
import ../main { Row, rows_by_name, rows_by_question, sheet_of, with_tool }
import ../samples { birds, marsh, trains }
import ./drafts { Draft, drafts, length_of, stock_answer }
import ./mailboxes {
  copies_differ, mail, on_lorries, on_route, on_survey, replies, six_questions, watched,
}

const office = "Marsh and Partners Limited, Unit 4, The Old Granary, Station Road, Eastwick EW1 9ZZ"

fn signed_letters() -> Text {
  replies([
    [marsh, trains, "Yours sincerely,\nAnn Lee\n1 High Street, Eastwick"],
    [marsh, trains, watched, "Yours sincerely,", "Bob Tan", "22 Mill Lane\nEastwick EW1 2CD"],
    [marsh, trains.replace("trains", "ferries"), "KIND REGARDS\nCy"],
    [marsh, trains],
  ])
}

test "a sign-off is one signed row, and isn't an addition" with scenarios {
  with_tool(() => {
    expect run_command("--sign-offs -", input: signed_letters()).stdout == """
      Campaign    Senders  Responses  Letter
      1                 4          4  I oppose the new road because it would drain th…
      individual        0          0

      === Campaign 1: 4 senders ===
        1.         I oppose the new road because it would drain the last salt marsh on
                   our coast.
        2.         Please spend the money on trains and buses that everyone can
                   afford.

      Ann Lee <ann@example.org> | 2027-01-04T10:00:00Z | Road | -:1
        unchanged
        signed     Yours sincerely, Ann Lee 1 High Street, Eastwick

      Bob Tan <bob@example.org> | 2027-01-05T10:00:00Z | Road | -:15
        added      I have watched birds there for forty years.
        signed     Yours sincerely, Bob Tan 22 Mill Lane Eastwick EW1 2CD

      Cy Young <cy@example.org> | 2027-01-06T10:00:00Z | Road | -:34
        edited     Please spend the money on [-trains-] \{+ferries+} and buses that
                   everyone …
        signed     KIND REGARDS Cy

      Dee Cole <dee@example.org> | 2027-01-07T10:00:00Z | Road | -:47
        unchanged

      === Individual responses: 0 senders ===

      """
  })
}

test "without --sign-offs, a sign-off is an addition" with scenarios {
  with_tool(() => {
    expect rows_by_name("-", signed_letters())[1..] == [
      "1|added|Yours sincerely, Ann Lee 1 High Street, Eastwick|Ann",
      "1|added|{watched}|Bob",
      "1|added|Yours sincerely,|Bob",
      "1|added|Bob Tan|Bob",
      "1|added|22 Mill Lane Eastwick EW1 2CD|Bob",
      "1|edited|{trains.replace("trains", "ferries")}|Cy",
      "1|added|KIND REGARDS Cy|Cy",
      "1|unchanged|Dee",
    ]
  })
}

test "a closing that everyone used isn't part of their letter" with scenarios {
  names = ["Ann", "Bob", "Cy"]
  input = replies(names.map(name => [marsh, trains, "Yours faithfully,\n{name}"]))
  with_tool(() => {
    expect rows_by_name("--sign-offs -", input)
      == List.filled(1, "1|letter|{marsh}\n\n{trains}")
        + names.flat_map(name => ["1|unchanged|{name}", "1|signed|Yours faithfully, {name}|{name}"])
  })
}

test "a sign-off is under no question, and isn't an answer" with scenarios {
  input = replies([
    [on_route, "No.", on_survey, "Best wishes,\nAnn Lee"],
    ["Q1. Yes.", "Q2. A cycle lane.", "Regards", "Bob Tan"],
    [on_route, on_survey, "Sincerely, Cy Young"],
  ])
  with_tool(() => {
    expect rows_by_question("--sign-offs", input, "{on_route}\n\n{on_survey}") == [
      "all|2|2|question|{on_route}|1",
      "all|1|1|question|{on_survey}|2",
      "individual|added|No.|a.mbox:1|1",
      "individual|signed|Best wishes, Ann Lee|a.mbox:1",
      "individual|added|Yes.|a.mbox:16|1",
      "individual|added|A cycle lane.|a.mbox:16|2",
      "individual|signed|Regards Bob Tan|a.mbox:16",
      "individual|empty|a.mbox:30",
      "individual|signed|Sincerely, Cy Young|a.mbox:30",
    ]
  })
}

test "colleagues with one address aren't a campaign" with scenarios {
  sent = [("Ann", "Build it soon."), ("Bob", "Save the marsh."), ("Cy", "Try a tunnel.")]
  input = replies(sent.map(((name, text)) => [text, "Best regards,\n{name}", office]))
  with_tool(() => {
    expect rows_by_name("--sign-offs -", input) == sent.flat_map(((name, text)) => [
      "individual|added|{text}|{name}",
      "individual|signed|Best regards, {name} {office}|{name}",
    ])
  })
}

test "--sign-offs leaves other closings alone, and those that are quoted or inside a paragraph"
    with scenarios {
  input = replies([
    ["Regardless of the cost, build it.", "Cheers,\nAnn"],
    ["Save the marsh.\nKind regards,\nBob"],
    ["Try a tunnel.", "> Yours faithfully,\n> The Ministry"],
    ["Q2. Sincerely, no.", "{on_lorries}\nRegards, Dee"],
  ])
  with_tool(() => {
    expect rows_by_name("--sign-offs -", input) == rows_by_name("-", input)
    expect rows_by_question("--sign-offs", input) == rows_by_question("", input)
  })
}

test "answers below a sign-off are still answers" with scenarios {
  (gap, heading) = (each("\n", "\n\n"), each("{on_survey}", "Q2. {on_survey}"))
  input = replies([
    ["Q1. No.", "Regards,\nAnn{gap}{heading}{gap}It is thin.", "Q3. By day.", "Regards, A. Lee"],
  ])
  with_tool(() => {
    expect rows_by_question("--sign-offs", input)[3..] == [
      "individual|added|No.|a.mbox:1|1",
      "individual|added|It is thin.|a.mbox:1|2",
      "individual|added|By day.|a.mbox:1|3",
      "individual|signed|Regards, Ann Regards, A. Lee|a.mbox:1",
    ]
  })
}

test "a question that begins like a closing starts no sign-off" with scenarios {
  question = "Regards the route, do you agree?"
  with_tool(() => {
    expect rows_by_question("--sign-offs", replies([[question, "No."]]), question)[1..]
      == ["individual|added|No.|a.mbox:1|1"]
  })
}

test "a label inside a sign-off still warns" with scenarios {
  with_tool(() => {
    expect rows_by_question("--sign-offs", replies([["Regards,\nAnn\nQ2. No."]]))[4..] == [
      "individual|signed|Regards, Ann Q2. No.|a.mbox:1",
      "individual|warning|Question 2 may start inside a paragraph|a.mbox:1",
    ]
  })
}

test "a postscript is still an addition, or a part of the letter" with scenarios {
  input = replies([
    [marsh, "Regards, Ann", "P.S. {birds}"],
    [marsh, "Regards,", "Bob", office, "P.S. {birds}"],
    [marsh, "Regards, Cy", "P.S. {birds}", "PPS {watched}"],
  ])
  with_tool(() => {
    expect rows_by_name("--sign-offs -", input) == [
      "1|letter|{marsh}\n\nP.S. {birds}",
      "1|unchanged|Ann",
      "1|signed|Regards, Ann|Ann",
      "1|unchanged|Bob",
      "1|signed|Regards, Bob {office}|Bob",
      "1|added|PPS {watched}|Cy",
      "1|signed|Regards, Cy|Cy",
    ]
  })
}

test "signing a cover note doesn't take the letter below it out of its campaign" with scenarios {
  input = replies([
    [marsh, trains],
    [marsh, trains],
    ["Please see below.", "Regards,\nCy", marsh, trains, "Yours truly,\nCy Young"],
  ])
  with_tool(() => {
    expect rows_by_name("--sign-offs -", input)[3..]
      == ["1|added|Please see below.|Cy", "1|signed|Regards, Cy Yours truly, Cy Young|Cy"]
  })
}

test "views below a sign-off are the sender's own, and so is a letter below a cover note"
    with scenarios {
  letter: List<Text> = ["Dear Minister,", marsh, trains]
  input = replies([
    letter + ["Yours sincerely,\nAnn Lee, Head of Planning and Transport."],
    letter + ["Regards, Bob", "Actually I support the bypass."],
    letter + ["Kind regards,\nCy", "Sent from my iPhone"],
    ["Kind regards,\nDee"] + letter,
    ["Best wishes for the new year."] + letter,
    letter + ["Yours sincerely,\nFlo\nP.S. My farm floods each winter."],
  ])
  with_tool(() => {
    expect rows_by_name("--sign-offs -", input) == [
      "1|letter|{letter.join("\n\n")}",
      "1|unchanged|Ann",
      "1|signed|Yours sincerely, Ann Lee, Head of Planning and Transport.|Ann",
      "1|added|Actually I support the bypass.|Bob",
      "1|signed|Regards, Bob|Bob",
      "1|unchanged|Cy",
      "1|signed|Kind regards, Cy Sent from my iPhone|Cy",
      "1|unchanged|Dee",
      "1|signed|Kind regards, Dee|Dee",
      "1|added|Best wishes for the new year.|Ed",
      "1|added|Yours sincerely, Flo P.S. My farm floods each winter.|Flo",
    ]
  })
}

test "prose near a closing is an answer, and an address above a signed footer isn't"
    with scenarios {
  footer: List<Text> = [
    "CAUTION: This email came from outside the ministry. Do not click links or open attachments.",
    "Regards, IT Helpdesk",
  ]
  letter: List<Text> = [marsh, trains, "Q1. No."]
  input = replies([
    ["My response is below.", "Kind regards,\nAnn"] + letter + ["Yours sincerely,\nAnn"],
    letter + ["Yours sincerely,\nBob"],
    letter + ["Yours sincerely,\nCy"],
    ["Q1. Yes.", "Q2.", "Kind regards,", "Dee Cole", "1 High Street"] + footer,
    ["Q1.", "Sincerely hope you drop it."],
  ])
  with_tool(() => {
    scenarios.write_file("i.txt", footer.join("\n\n"))
    expect rows_by_question("--sign-offs --ignore i.txt", input, "{on_route}\n\n{on_survey}") == [
      "all|5|5|question|{on_route}|1",
      "all|0|0|question|{on_survey}|2",
      "1|3|3|letter|{marsh}\n\n{trains}",
      "1|letter|No.|1",
      "1|added|My response is below.|a.mbox:1",
      "1|signed|Kind regards, Ann Yours sincerely, Ann|a.mbox:1",
      "1|unchanged|a.mbox:21",
      "1|signed|Yours sincerely, Bob|a.mbox:21",
      "1|unchanged|a.mbox:36",
      "1|signed|Yours sincerely, Cy|a.mbox:36",
      "individual|added|Yes.|a.mbox:51|1",
      "individual|signed|Kind regards, Dee Cole 1 High Street|a.mbox:51",
      "individual|added|Sincerely hope you drop it.|a.mbox:71|1",
    ]
  })
}

test "a long address between two closings is signed, and ten lower-case words aren't"
    with scenarios {
  sent = [("Ann", "No."), ("Bob", "Build it."), ("Cy", "Too dear.")]
  floods = "my farm floods every winter and nobody ever listens anyway"
  input = replies(
    sent.map(((name, text)) => [text, "Kind regards,", name, office, "Regards,", name])
      + [["Stop.", "Regards, Dee", floods], ["Best wishes, Ed", "Chair of the Eastwick Society."]]
  )
  with_tool(() => {
    expect rows_by_name("--sign-offs -", input)
      == sent.flat_map(((name, text)) => [
        "individual|added|{text}|{name}",
        "individual|signed|Kind regards, {name} {office} Regards, {name}|{name}",
      ])
        + [
          "individual|added|Stop.|Dee",
          "individual|added|{floods}|Dee",
          "individual|signed|Regards, Dee|Dee",
          "individual|empty|Ed",
          "individual|signed|Best wishes, Ed Chair of the Eastwick Society.|Ed",
        ]
  })
}

test "responses with the same date, author and text are listed by their sign-offs" with scenarios {
  input = mail("ann", ["No.", "Sincerely, Ann"], id: 1) + mail("ann", ["No."], id: 2)
  with_tool(() => {
    expect rows_by_name("--sign-offs -", input) == [
      "individual|added|No.|ann",
      "individual|added|No.|ann",
      "individual|signed|Sincerely, Ann|ann",
    ]
  })
}

// Returns a sign-off whose address may be long, may be shared, and may even be a letter's
// paragraph. One of ten words or more is in capitals, or it would be prose.
fn drawn_sign_off(edit rng: random.Rng) -> List<Text> {
  closing = ["Regards", "yours truly,", "Sincerely, Ann"][rng.below(3)]
  address = stock_answer(edit rng)
    .map(text => if length_of([text]) < 10 { text } else { text.upper_ascii() })
  List.filled(1, "{closing}") + address + List.filled(rng.below(2), "{office}")
}

// A sign-off moves the lines below it, so the sources are left out.
fn sheet_without_sources(sent: [Draft], arguments: Str) -> List<Row> {
  input = sent.map(draft => draft.written()).join("")
  sheet_of("--min-senders 2 - {arguments}", input).map(row => row.without_source())
}

test "signing changes nothing in the table but the signed rows" (seed: u64, has_questions: Bool)
    with scenarios {
  var rng = random.new(seed)
  var sent = drafts(edit rng)

  // This is another copy of the first message, which says something else.
  sent.push(Draft { ..sent[0], answers: sent[1].answers })
  var signed = copy sent, expected = Map<Text, List<Text>>()
  for edit draft in signed {
    if rng.below(5) == 0 { continue }
    sign_off = drawn_sign_off(edit rng)
    draft.answers[if has_questions { rng.below(5) } else { 4 }] += sign_off

    // A merged sign-off has each paragraph as often as the copy that has it most.
    edit whole = expected.get_or_insert("{draft.id}", [])
    for at, text in sign_off {
      if sign_off[..=at].count(other => other == text) > whole.count(other => other == text) {
        whole.push(text)
      }
    }
  }

  // Copies that differ only in their sign-offs get a warning, which unsigned ones wouldn't.
  gains_warning = sent.first() == sent.last() and signed.first() != signed.last()

  // Responses that are otherwise alike are listed by their sign-offs, or else as they were read.
  sent.sort_by(draft => expected.get("{draft.id}") else [])
  arguments = if has_questions { "--questions q.txt" } else { "" }
  with_tool(() => {
    scenarios.write_file("q.txt", six_questions)
    var rows = sheet_without_sources(signed, "--sign-offs {arguments}")
    if gains_warning {
      at = rows.find_where(row => row.subject == "0" and row.text == copies_differ)
      rows.remove(at else panic("the copies' warning is missing"))
    }

    expect rows.filter(row => row.kind != "signed") == sheet_without_sources(sent, arguments)

    shown = rows.filter(row => row.kind == "signed")
    expect shown.all(row => row.question is none)
    expect shown.map(row => (copy row.subject, copy row.text)).sorted()
      == expected.map((id, texts) => (copy id, texts.join(" "))).sorted()
  })
}
