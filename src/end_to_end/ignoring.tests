// The paragraphs that --ignore leaves out.
import server/scenarios { run_command }
import ../main { rows_by_name, rows_by_question, sheet_of, with_tool }
import ../samples { filler, marsh }
import ./mailboxes { mail, on_lorries, on_route, on_survey, our_questions, replies }

test "a footer on every message looks like a campaign until it's ignored" with scenarios {
  footer = filler("footer", 40)
  input = mail("ann", ["Yes.", footer], id: 1)
    + mail("bob", ["No.", footer], id: 2)
    + mail("cat", ["Maybe. {footer}"], id: 3)
  with_tool(() => {
    expect sheet_of("-", input)[0].text == footer
    scenarios.write_file("footer.txt", footer.replace(" ", "\n"))
    expect sheet_of("- --ignore footer.txt", input).map(row => row.text)
      == ["Yes.", "No.", "Maybe. {footer}"]
    expect run_command("minister.mbox --ignore missing").exit_code == 2
  })
}

test "a paragraph that differs at all from an ignored one is kept" with scenarios {
  own = each("{marsh} No.", marsh.replace(".", ""), marsh.upper_ascii())
  with_tool(() => {
    scenarios.write_file("footer.txt", marsh)
    expect sheet_of("- --ignore footer.txt", mail("ann", [own, marsh], id: 1)).map(row => row.text)
      == [own]
  })
}

test "quoted and ignored paragraphs start questions, and questions alone are empty" with scenarios {
  (tick, scanned) = ("{on_route} Tick one box.", "Scanned for viruses.")
  quoted = "> {on_survey.replace(" survey", "\n> survey")}\n>\n> {on_lorries}\n> Give your reasons."
  input = replies([
    ["> {on_route}\nNo.", quoted],
    [tick, "Yes.", on_lorries, "Only by day.", scanned],
    [on_route, on_survey, "Q3."],
  ])
  with_tool(() => {
    scenarios.write_file("i.txt", "{tick}\n\n{on_lorries}\n\n{scanned}\n")
    expect rows_by_question("--ignore i.txt", input) == [
      "all|2|2|question|{on_route}|1",
      "all|0|0|question|{on_survey}|2",
      "all|1|1|question|{on_lorries}|3",
      "individual|added|No.|a.mbox:1|1",
      "individual|added|> Give your reasons.|a.mbox:1|3",
      "individual|added|Yes.|a.mbox:16|1",
      "individual|added|Only by day.|a.mbox:16|3",
      "individual|empty|a.mbox:32",
    ]
  })
}

test "ignored paragraphs are left out of a sign-off, but may start one" with scenarios {
  input = mail("ann", ["Banner.", "No.", "Regards,", "Ann", "Scanned.", "Eastwick"], id: 1)
  with_tool(() => {
    scenarios.write_file("i.txt", "Banner.\n\nRegards,\n\nScanned.")
    scenarios.write_file("q.txt", our_questions)
    rows = rows_by_name("--sign-offs --ignore i.txt -" + each("", " --questions q.txt"), input)
    expect rows.filter(row => not row.starts_with("all|"))
      == ["individual|added|No.|ann", "individual|signed|Ann Eastwick|ann"]
  })
}

test "an ignored closing still starts a sign-off, and ignored prose still ends one" with scenarios {
  scanned = "This message was scanned for viruses."
  input = replies([
    ["EXTERNAL", "Build it.", "Regards,", "Ann", "EXTERNAL", "Eastwick"],
    ["Too dear.", "Best wishes,\nBob", scanned, "Mill Lane"],
    ["EXTERNAL mail is not read.", scanned],
  ])
  with_tool(() => {
    scenarios.write_file("i.txt", "EXTERNAL\n\nRegards,\n\n{scanned}\n")
    expect rows_by_name("--sign-offs --ignore i.txt -", input) == [
      "individual|added|Build it.|Ann",
      "individual|signed|Ann Eastwick|Ann",
      "individual|added|Too dear.|Bob",
      "individual|added|Mill Lane|Bob",
      "individual|signed|Best wishes, Bob|Bob",
      "individual|added|EXTERNAL mail is not read.|Cy",
    ]
  })
}
