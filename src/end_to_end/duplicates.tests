// Merging the copies of one message.
import server/scenarios
import ../main { credits, rows_by_name, rows_by_question, sheet_of, with_tool }
import ../samples { filler, marsh }
import ./mailboxes {
  copies_differ, mail, on_lorries, on_route, on_survey, replies, respondents, road_letter,
  road_letters, two_questions,
}

test "copies that differ give the same counts in either order" with scenarios {
  // The letter only has ten words in a row if its paragraphs are in the same order for most people.
  letter: List<Text> = ["I oppose the new road.", "It would drain our marsh."]
  cut_short = mail("ann", letter[1..], id: 1) + mail("bob", letter[1..], id: 1)
  whole = ["ann", "bob", "cat", "dee"].map(name => mail(name, letter, id: 1)).join("")
  with_tool(() => {
    expect credits(each("a b", "b a"), whole, cut_short)[0] == "4 senders, 4 responses"
  })
}

test "a message whose copies have different dates is listed by the one that's shown"
    with scenarios {
  late = mail("ann", road_letter, id: 0, day: 9)
  with_tool(() => {
    rows = credits("--min-senders {each(2, 3)} a b", late, road_letters(["ann", "bob"]))
    expect rows.last() is some(row) and row.ends_with("| ann | a:1, b:1")
  })
}

test "originals that spell a name differently give the same counts in either order" with scenarios {
  // These texts are borderline, so the clusters depend on where Ann's comes among the others.
  texts = ["a b d", "a b", "a b c d", "a b c d", "a c d"].map(
    topics => topics.words().map(topic => filler(topic, 8))
  )
  relayed = mail("Ann <ann@c.org>", texts[0], id: 1, day: 1, reply_to: "list@m.org")
  var a = relayed + mail("Ann <ann@c.org>", texts[0], id: 1, day: 2)
  for at, name in ["Bob", "Cy", "Dee", "Eve"] {
    a.add(mail("{name} <{name}@c.org>", texts[at + 1], id: 1, day: 1))
  }

  b = mail("ann <ann@c.org>", texts[0], id: 1, day: 2)
  with_tool(() => {
    expect credits(each("a b", "b a"), a, b)[0] == "5 senders, 5 responses"
  })
}

test "the table names Bob if his message is merged with Ann's" with scenarios {
  (ann, bob) = ("Ann Lee <action@c.org>", "Bob Tan <action@c.org>")
  input = mail(ann, ["My farm floods."], id: 1, day: 4)
    + mail(bob, ["Our school is nearby."], id: 1, day: 4).repeat(2)
    + mail("action@c.org", ["My farm floods."], id: 1, day: 4)
  with_tool(() => {
    expect sheet_of("-", input).map(row => "{row.kind} | {row.text} | {row.author}") == [
      "added | My farm floods. | {ann}",
      "added | Our school is nearby. | {ann}",
      "warning | Another copy is from: {bob} | {ann}",
      "warning | Its copies differ, so the paragraphs of them all are used | {ann}",
    ]
  })
}

test "a repeated answer is kept, even if a copy that was cut short is read first" with scenarios {
  whole: List<Text> = [on_route, "No.", on_lorries, "No.", on_survey, "It is thin."]
  (cut_short, full) = (mail("ann", whole[..2], id: 1), mail("ann", whole, id: 1))
  with_tool(() => {
    expect sheet_of("-", each(cut_short + full, full + cut_short)).map(row => row.text)
      == whole + [copies_differ]
  })
}

test "each paragraph keeps the question that it had in its own copy" with scenarios {
  ann = respondents[0]
  a = mail(ann, [on_route, "No.", on_lorries, "Only by day."], id: 1, day: 4)
    + mail(ann, ["Q1. I still object."], id: 2, day: 5)
  b = mail(
    ann,
    [on_route, "No.", "My farm floods.", on_survey, "No.", on_lorries, "Only by day."],
    id: 1,
    day: 4,
  )
  with_tool(() => {
    scenarios.write_file("b.mbox", b)
    expect rows_by_question("b.mbox", a) == [
      "all|1|2|question|{on_route}|1",
      "all|1|1|question|{on_survey}|2",
      "all|1|1|question|{on_lorries}|3",
      "individual|added|No.|a.mbox:1, b.mbox:1|1",
      "individual|added|My farm floods.|a.mbox:1, b.mbox:1|1",
      "individual|added|No.|a.mbox:1, b.mbox:1|2",
      "individual|added|Only by day.|a.mbox:1, b.mbox:1|3",
      "individual|warning|{copies_differ}|a.mbox:1, b.mbox:1",
      "individual|added|I still object.|a.mbox:15|1",
    ]
  })
}

test "--questions doesn't change which messages are duplicates" with scenarios {
  // Only the labels tell Ann's two messages apart, and only an ignored one tells Bob's copies
  // apart.
  input = mail("ann", ["Q1. No."])
    + mail("ann", ["Q1: No."])
    + mail("bob", ["Q2.", "Yes."])
    + mail("bob", ["Q3.", "Yes."])
    + mail("cy", ["Q1. Why?"], id: 1)
    + mail("cy", ["Q1: Why?"], id: 1)
  with_tool(() => {
    scenarios.write_file("i.txt", "Q2.\n\nQ3.")
    expect rows_by_question("--ignore i.txt", input)[3..] == [
      "individual|added|No.|a.mbox:1|1",
      "individual|added|No.|a.mbox:7|1",
      "individual|added|Yes.|a.mbox:13, a.mbox:21|2",
      "individual|added|Yes.|a.mbox:13, a.mbox:21|3",
      "individual|warning|{copies_differ}|a.mbox:13, a.mbox:21",
      "individual|added|Why?|a.mbox:29, a.mbox:36|1",
      "individual|warning|{copies_differ}|a.mbox:29, a.mbox:36",
    ]
  })
}

test "--sign-offs doesn't change which messages are duplicates" with scenarios {
  (ann, robert, bob) = (
    mail("ann", ["Build it soon.", "Yours truly,\nAnn Lee"], id: 1),
    mail("bob", ["Save the marsh.", "Regards, Robert Tan"]),
    mail("bob", ["Save the marsh.", "Regards, Bob"]),
  )
  cy = mail("cy", ["Regards, Cy"], id: 3) + mail("cy", ["Regards, Cy", "Scanned."], id: 3)
  with_tool(() => {
    expect rows_by_name("--sign-offs -", ann + each(bob + robert, robert + bob) + ann + cy) == [
      "individual|added|Build it soon.|ann",
      "individual|signed|Yours truly, Ann Lee|ann",
      "individual|added|Save the marsh.|bob",
      "individual|signed|Regards, Bob|bob",
      "individual|added|Save the marsh.|bob",
      "individual|signed|Regards, Robert Tan|bob",
      "individual|empty|cy",
      "individual|signed|Regards, Cy Scanned.|cy",
      "individual|warning|{copies_differ}|cy",
    ]
  })
}

test "a sign-off's repeated paragraph is kept, even if a copy that was cut short is read first"
    with scenarios {
  whole: List<Text> = ["Regards,", "Ann", marsh, "Sincerely,", "Ann"]
  with_tool(() => {
    expect rows_by_name(
      "--sign-offs -",
      mail("ann", whole[..3], id: 1) + mail("ann", whole, id: 1),
    )[1] == "individual|signed|Regards, Ann Sincerely, Ann|ann"
  })
}

test "a copy that was cut short loses no answer or sign-off of the full one" with scenarios {
  whole: List<Text> = ["Regards,", "Ann", "Q1. No.", "Q2. Trains.", "Sincerely,", "Ann"]
  sources = "a.mbox:1, full.mbox:1"
  with_tool(() => {
    scenarios.write_file("full.mbox", replies([whole]))
    expect rows_by_question("--sign-offs full.mbox", replies([whole[..3]]), two_questions) == [
      "all|1|1|question|Do you support the bypass?|1",
      "all|1|1|question|What else should we consider?|2",
      "individual|added|No.|{sources}|1",
      "individual|added|Trains.|{sources}|2",
      "individual|signed|Regards, Ann Sincerely, Ann|{sources}",
      "individual|warning|{copies_differ}|{sources}",
    ]
  })
}
