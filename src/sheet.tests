import ./grouping { Campaign }
import ./samples { answered_by, birds, marsh, plain, sent_by, under }

test "each column has its own field, and a spreadsheet won't change a sender's text" {
  edited = marsh.replace("new", `"new"`)
  ann = Response {
    ..sent_by("Ann", edited),
    date: "2027-01-04T10:00:00Z",
    subject: "3-4",
    warnings: ["See the attachment: map.pdf"],
    sources: ["a:1", "b:9"],
  }

  campaign = Campaign {
    letter: plain([marsh, birds]),
    responses: [ann, sent_by("Ann", "{marsh} {birds}")],
  }

  text = render(Grouping { campaigns: [campaign], individuals: [sent_by("Bob", "007")] })
  details = "Ann|2027-01-04T10:00:00Z|'3-4|a:1, b:9"
  changes = `I oppose the [-new-] {+"new"+} road because it would …`
  expect text.starts_with("\u{feff}")
  expect csv.rows(text, ',').map(cells => cells.join("|")) == [
    "campaign|senders|responses|kind|text|changes|from|date|subject|source",
    "1|1|2|letter|{marsh}\n\n{birds}|||||",
    "1|||edited|{edited}|{changes}|{details}",
    "1|||omitted|paragraph 2||{details}",
    "1|||warning|See the attachment: map.pdf||{details}",
    "1|||unchanged|||Ann|||",
    "individual|||added|'007||Bob|||",
  ]
}

test "the questions have rows and a column, and a letter has a row for each run" {
  answers: List<(Question, Text)> = [(2, "No."), (2, marsh), (0, birds), (2, "Ann")]
  campaign = Campaign { letter: under(answers), responses: [answered_by("Ann", answers[1..])] }
  turnouts = [
    Turnout { wording: "Agree?", senders: 0, responses: 0 },
    Turnout { wording: "Why?", senders: 1, responses: 2 },
  ]
  text = render(Grouping { campaigns: [campaign] }, turnouts)
  expect csv.rows(text, ',').map(cells => cells.join("|")) == [
    "campaign|senders|responses|kind|text|changes|from|date|subject|source|question",
    "all|0|0|question|Agree?||||||1",
    "all|1|2|question|Why?||||||2",
    "1|1|1|letter|No.\n\n{marsh}||||||2",
    "1|||letter|{birds}||||||",
    "1|||letter|Ann||||||2",
    "1|||omitted|paragraph 1||Ann||||2",
  ]
}

test "a letter with no paragraphs still has its counts" {
  campaign = Campaign { letter: [], responses: [sent_by("Ann", "No.")] }
  expect csv.rows(render(Grouping { campaigns: [campaign] }), ',')[1].join("|")
    == "1|1|1|letter||||||"
}
