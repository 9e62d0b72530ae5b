import ./grouping { Campaign }
import ./samples { birds, marsh, plain, sent_by }

test "each column has its own field, and a spreadsheet won't change a sender's text" {
  edited = marsh.replace("new", `"new"`)
  ann = Response {
    ..sent_by("Ann", edited),
    date: "2027-01-04T10:00:00Z",
    subject: "3-4",
    warnings: ["See the attachment: map.pdf"],
    sources: ["a:1", "b:9"],
  }

  campaign = Campaign {
    letter: plain([marsh, birds]),
    responses: [ann, sent_by("Ann", "{marsh} {birds}")],
  }

  text = render(Grouping { campaigns: [campaign], individuals: [sent_by("Bob", "007")] })
  details = "Ann|2027-01-04T10:00:00Z|'3-4|a:1, b:9"
  changes = `I oppose the [-new-] {+"new"+} road because it would …`
  expect text.starts_with("\u{feff}")
  expect csv.rows(text, ',').map(cells => cells.join("|")) == [
    "campaign|senders|responses|kind|text|changes|from|date|subject|source",
    "1|1|2|letter|{marsh}\n\n{birds}|||||",
    "1|||edited|{edited}|{changes}|{details}",
    "1|||omitted|paragraph 2||{details}",
    "1|||warning|See the attachment: map.pdf||{details}",
    "1|||unchanged|||Ann|||",
    "individual|||added|'007||Bob|||",
  ]
}
