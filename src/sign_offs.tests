import ./questions { Questions }
import ./samples { filler, marsh, sent_by }

fn signed_in(
  paragraphs: [Paragraph],
  restarts: [Size] = [],
  asked: Questions = Questions.empty(),
) -> List<Size> {
  find(asked.cut_each(paragraphs), restarts).keys()
}

fn found_in(texts: [Text]) -> List<Size> {
  signed_in(sent_by("ann", texts.join("\n\n")).paragraphs)
}

test "each closing starts a sign-off, in any case, with or without a comma" {
  closing = each(
    "Yours sincerely",
    "Yours faithfully",
    "Yours truly",
    "Kind regards",
    "Best regards",
    "Best wishes",
    "Regards",
    "Sincerely",
  )
  written =
    each("{closing}", closing.upper_ascii(), closing.lower_ascii(), closing.replace(" ", "\n"))
  expect found_in([marsh, written + each("", ",") + each("", " Ann", "\nAnn")]) == [1]
}

test "text that only resembles a closing starts no sign-off" {
  text = each(
    "Regardless of the cost, build it.",
    "Sincerely-held views differ.",
    "Regards.",
    "Regards,Ann",
    "Yours, Ann",
    "Cheers,\nAnn",
    "Régards, Ann",
    "Save the marsh.\nKind regards,\nBob",
    "> Yours faithfully,\n> The Ministry",
  )
  expect found_in([text, "Eastwick"]).is_empty()
}

test "a name and an address may have any form but that of prose" (name: Text, address: List<Text>) {
  sent = sent_by("ann", "{marsh}\n\nRegards, {name.replace(">", "").upper_ascii()}")
  lines = address.map(line => Paragraph { text: "1 {line.upper_ascii()}" })
  whole = sent.paragraphs[..2] + lines + [Paragraph { text: marsh }]
  expect signed_in(whole) == List.filled_by(address.size + 1, at => at + 1)
}

test "a sign-off ends at a quoted paragraph" {
  expect found_in(["Regards,", "Ann", "> Do you agree?", "No."]) == [0, 1]
  expect found_in(["Regards,\n> Do you agree?", "No.", "Regards,", "Ann"]) == [0, 3, 4]
}

test "a sign-off ends where the text starts over in HTML" {
  sent = sent_by("ann", "Regards,\n\nThe web team\n\n{marsh}")
  expect signed_in(sent.paragraphs, restarts: [2]) == [0, 1]
}

test "a sign-off ends at a postscript" {
  mark = each("P.S.", "PS", "ps:", "P. S.", "Ps.", "PS-", "P.P.S.", "PPS,", "Postscript:")
  postscript = mark + each(" I farm here.", "\n\nI farm here.")
  expect found_in(["Regards, Ann", postscript, "So did my father."]) == [0]
  expect found_in(["Regards,", "Ann", "Eastwick", postscript]) == [0, 1, 2]
}

test "a name or an address may look like a postscript" {
  expect found_in(["Regards,", "P.S. Jones", "Eastwick"]) == [0, 1, 2]
  expect found_in(["Regards, Ann", each("PS1 2AB", "Psalter Lane", "P.S.R. Ltd", "P. Smith")])
    == [0, 1]
}

test "only prose between two closings is in neither sign-off" {
  between = filler("word", 8)
  expect found_in(["Regards,", "Ann Lee", "Eastwick", between, between, "Regards, Bob", marsh])
    == [0, 1, 2, 3, 4, 5]
  expect found_in(["Regards,", "Ann Lee", "Dear Minister,", between, "Regards, Bob", marsh])
    == [0, 1, 4]
  expect found_in(["Best wishes,", "Yours sincerely,", "P.S. Jones", marsh]) == [0, 1, 2]
}

// What a paragraph is to a sign-off.
type Role = closing | detail | prose

table Line         | role: Role | text: Str {
  alone            | :closing   | "Kind regards,"
  with_name        | :closing   | "Yours sincerely, Ann of the Mill."
  with_nine        | :closing   | "Best wishes {filler("word", 9)}"
  name             | :detail    | "Ann Lee"
  title            | :detail    | "Chair of the Eastwick Society."
  long_address     | :detail    | "{filler("Street", 30)}."
  nine_words       | :detail    | "My {filler("word", 9)}"
  other_letters    | :detail    | "Rue élan 4th (the) über van der Meer."
  like_a_greeting  | :detail    | "Dearing House, Dear Lane"
  greeting         | :prose     | "Dear Minister,"
  statement        | :prose     | "I support the bypass."
  exclamation      | :prose     | "Please save a zoo!"
  query            | :prose     | "Why not a tunnel?"
  ten_words        | :prose     | "{filler("word", 10)}"
  wishes           | :prose     | "Best wishes for the year."
  closing_with_ten | :prose     | "Regards, Ann {filler("word", 10)}"
}

test "a sign-off has all from its closing to the next prose, and no prose" (lines: List<Line>) {
  var expected = List<Size>(), is_open = false
  for at, line in lines {
    is_open = line.role == :closing or (is_open and line.role == :detail)
    if is_open { expected.push(at) }
  }

  expect found_in(lines.map(line => "{line.text}")) == expected
}

test "only the words before a question or a label are judged" {
  line = each(Line.all)
  rest = each("Q1. Do you agree?", "Do you agree? No, I do not agree at all.")
  sent = sent_by("ann", "Regards, Ann\n\n{line.text} {rest}")
  expect signed_in(sent.paragraphs, asked: Questions.parse("Do you agree?")).has(1)
    == (line.role != :prose)
}
