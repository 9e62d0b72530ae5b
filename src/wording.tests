import ./samples { answered_by, birds, bypass, lorries, marsh, plain, sent_by, trains, under }

const form_letter: List<Text> = [marsh, birds]

fn found_in(text: Str) -> List<Finding> { findings(sent_by("ann", text), plain(form_letter)) }

test "a copy is unchanged, wherever its lines and paragraphs break" {
  text =
    marsh.replace(" because ", each(" ", "\n", "\n\n") + "because ") + each(" ", "\n\n") + birds
  expect found_in(text) == [Finding { kind: :unchanged }]
}

test "added paragraphs are given whole" {
  expect found_in("I farm.\n\n{marsh}\n\nSo did\nmy father.\n\n{birds}") == [
    Finding { kind: :added, paragraphs: ["I farm."] },
    Finding { kind: :added, paragraphs: ["So did my father."] },
  ]
}

test "the smallest change keeps the paragraph, and is pointed out" {
  (before, after, changes) = each(
    ("oppose", "support", `I [-oppose-] {+support+} the new road because …`),
    ("oppose", "OPPOSE", `I [-oppose-] {+OPPOSE+} the new road because …`),
    ("would", "would not", `… road because it would {+not+} drain the last salt …`),
    ("last ", "", `… it would drain the [-last-] salt marsh on our coast.`),
    (".", "!", `… salt marsh on our [-coast.-] {+coast!+}`),
  )
  text = marsh.replace(before, after)
  expect found_in("{text}\n\n{birds}") == [Finding { kind: :edited, paragraphs: [text], changes }]
}

test "a paragraph that was left out is named" {
  expect found_in("{marsh}\n\nI don't care about the wildlife.") == [
    Finding { kind: :added, paragraphs: ["I don't care about the wildlife."] },
    Finding { kind: :omitted, paragraphs: ["paragraph 2"] },
  ]
  expect found_in(birds) == [Finding { kind: :omitted, paragraphs: ["paragraph 1"] }]
}

test "filling in a blank removes nothing" {
  expect findings(sent_by("ann", "Yours,\nAnn Lee"), plain(["Yours, ___"]))
    == [Finding { kind: :edited, paragraphs: ["Yours, Ann Lee"], changes: `Yours, {+Ann Lee+}` }]
}

test "leaving a blank empty, or as it is, isn't a change beside one that is" {
  text = each("Yours,", "Yours, ___")
  edited = marsh.replace("new", "ugly")
  found = findings(sent_by("ann", "{edited}\n\n{text}"), plain([marsh, "Yours, ___"]))
  expect found.map(finding => finding.paragraphs) == [[edited]]
}

test "a ___ that the letter lacks is the sender's own" {
  (text, kind) =
    each(("{marsh}\n\n___\n\n{birds}", Kind.added), ("{marsh} ___ {birds}", Kind.edited))
  expect found_in(text).map(finding => finding.kind) == [kind]
}

test "a response with no text is still listed, with its warnings" {
  response = Response { ..sent_by("ann", ""), warnings: ["See the attachment: a.pdf"] }
  expect findings(response, []).map(finding => finding.kind) == [:empty, :warning]
}

test "a sign-off is one row, after the others and before the warnings" {
  (text, letter, kind) =
    each(("", "", Kind.empty), (marsh, marsh, Kind.unchanged), (marsh, "", Kind.added))
  response = Response {
    ..sent_by("ann", text),
    sign_off: ["Regards,", "Ann Lee"],
    warnings: ["See a.pdf"],
  }

  found = findings(response, sent_by("", letter).paragraphs)
  expect found.map(finding => finding.kind) == [kind, :signed, :warning]
  expect found[1] == Finding { kind: :signed, paragraphs: ["Regards, Ann Lee"] }
}

type Edit = insert(u8) | replace(u8) | remove(u8) | swap(u8, u8) | break_paragraph(u8)

test "whatever the edits, each new word is in the text and in the changes" (edits: List<Edit>) {
  var pieces: List<Text> = words(form_letter).map(word => "{word}")
  for number, change in edits {
    if pieces.is_empty() { break }
    match change {
      :insert(at) => pieces.insert(Int(at) % pieces.size, "<own{number}>")
      :replace(at) => pieces[Int(at) % pieces.size] = "<own{number}>"
      :remove(at) => _ = pieces.remove(Int(at) % pieces.size)
      :swap(first, second) => pieces.swap(Int(first) % pieces.size, Int(second) % pieces.size)
      :break_paragraph(at) => pieces.insert(Int(at) % pieces.size, "\n\n")
    }
  }

  found = found_in(pieces.join(" "))
  for word in pieces.filter(piece => piece.starts_with("<own")) {
    expect found.count(finding => finding.paragraphs.join(" ").contains(word)) == 1
    expect found.all(
      finding => finding.kind != :edited
        or finding.paragraphs.join(" ").contains(word) == finding.changes.contains(word)
    )
  }
}

table Part | text: Str {
  road     | "Should the road be built?"
  rail     | "Do you want more trains?"
  yes      | "Yes"
  no       | "No"
}

test "only the letter's words in its order are unchanged" (rest: List<Part>, swap: u8) {
  letter = [Part.road, :no, :rail, :yes] + rest
  var sent = copy letter
  at = Int(swap) % letter.size
  match each(0..4) {
    0 => sent.swap(1, at)
    1 => sent[at] = letter[1]
    2 => sent.push(letter[at])
    else => _ = sent.remove(at)
  }

  found = findings(
    sent_by("ann", sent.map(part => part.text).join("\n\n")),
    plain(letter.map(part => "{part.text}")),
  )
  expect (found == [Finding { kind: :unchanged }]) == (sent == letter)
}

// There are few of these, so that a drawn letter has repeats and paragraphs that are alike.
table Clause | text: Str {
  no         | "No."
  refrain    | "Save the marsh."
  otters     | "The otters would die."
  homes      | "Our homes would flood."
  with_blank | "I live in ___ by the marsh."
}

type Gap = space | paragraph_break | own_paragraph | own_paragraph_like_the_letter

test "wherever the breaks are, a sender's separate paragraphs are their only changes" (
  drawn: List<(Clause, List<Clause>)>,
  gaps: List<(u8, Gap)>,
) {
  letter = plain(
    ["{marsh}"]
      + drawn.map(((first, rest)) => ([first] + rest).map(clause => clause.text).join(" "))
  )
  wording = words_without_blanks(prose.texts(letter)).map(word => "{word}")
  gap_before = Map.of(gaps, ((at, gap)) => (Int(at) % (wording.size + 1), gap))
  var text = "", own = List<Text>()
  for at in 0..=wording.size {
    gap = gap_before.get(at) else :space
    text.add(if gap == :space { " " } else { "\n\n" })
    if gap is :own_paragraph | :own_paragraph_like_the_letter {
      echo = if gap == :own_paragraph { [] } else { wording[at..].first_items(6) }
      own.push((echo + ["<own{at}>"]).join(" "))
      text.add("{own[own.size - 1]}\n\n")
    }

    text.add(wording.get(at) else "")
  }

  found = findings(sent_by("ann", text), letter)
  if own.is_empty() {
    expect found == [Finding { kind: :unchanged }]
  } else {
    expect found == own.map(paragraph => Finding { kind: :added, paragraphs: [paragraph] })
  }
}

test "moved breaks aren't shown as changes beside a word that was changed" {
  letter = plain([marsh, "The otters would die. Our homes would flood.", birds])
  moved: List<Text> = ["{marsh} The otters would die.", "Our farms would flood. {birds}"]
  expect findings(sent_by("ann", moved.join("\n\n")), letter) == [
    Finding {
      kind: :edited,
      paragraphs: moved,
      changes: `… otters would die. Our [-homes-] {+farms+} would flood. Thousands of …`,
    },
  ]
}

// Returns the words that the findings give as added or removed.
fn marked_in(found: [Finding]) -> List<Text> {
  var marked = List<Text>(), is_inside = false
  for finding in found {
    if finding.kind is :added | :omitted { marked += finding.paragraphs }
    for word in finding.changes.words() {
      is_inside = is_inside or word.starts_with("[-") or word.starts_with(`{+`)
      if is_inside { marked.push(word.trim_chars(ascii_set(`[]{}+-`))) }
      if word.ends_with("-]") or word.ends_with(`+}`) { is_inside = false }
    }
  }

  marked
}

type Change = replaces_a_word | inserts_a_word | removes_a_word | adds_a_sentence | omits_the_end

test "the words that are marked as changed are the same wherever the breaks are" (
  gaps: List<u8>,
  change: Change,
  place: u8,
) {
  refrain = "Save the marsh."
  letter: List<Text> = [marsh, refrain, birds, trains, refrain, lorries, bypass]
  var wording: List<Text> = words(letter).map(word => "{word}")
  last = wording.size - bypass.words().count()
  at = Int(place) % last
  var written = copy wording
  match change {
    :replaces_a_word => written[at] = "own"
    :inserts_a_word => written[at] = "own {wording[at]}"
    :removes_a_word => written[at] = ""
    :adds_a_sentence => written[at] = "{wording[at]} My farm floods each winter."
    :omits_the_end => written.truncate(last)
  }

  // Right beside a change, a word or two may be taken for a part of it.
  for gap in gaps {
    before = Int(gap) % written.size
    if not (at - 3 <= before <= at + 4) { written[before].insert(0, "\n\n") }
  }

  expected: List<Text> = match change {
    :replaces_a_word => [wording[at], "own"]
    :inserts_a_word => ["own"]
    :removes_a_word => [wording[at]]
    :adds_a_sentence => ["My", "farm", "floods", "each", "winter."]
    :omits_the_end => ["paragraph 7"]
  }

  expect marked_in(findings(sent_by("ann", written.join(" ")), plain(letter))) == expected
}

test "a swap is shown, even if its breaks moved or its paragraphs were edited" {
  (gap, ending) = each(("\n\n", ""), (" ", ""), ("\n\n", " indeed"))
  text = "{marsh}{gap}Yes{ending}\n\n{birds}{gap}No"
  found = findings(sent_by("ann", text), plain([marsh, "No", birds, "Yes"]))
  expect found.last() == Finding {
    kind: :rearranged,
    changes: "… marsh on our coast. [-No-] \{+Yes{ending}+} Thousands of wading birds … nowhere else"
      + " to go. [-Yes-] \{+No+}",
  }
}

test "a story in the middle of an edited paragraph doesn't rearrange the letter" {
  text = marsh.replace("new", "ugly").replace(" drain", "\n\nWe farm.\n\ndrain")
  expect found_in("{text}\n\n{birds}").map(finding => finding.kind) == [:edited, :added]
}

fn rows_for(answers: [(Question, Text)]) -> List<Text> {
  letter = under([(0, "Dear Minister,"), (1, "No."), (1, marsh), (2, birds), (3, "No.")])
  findings(Response { ..answered_by("ann", answers), warnings: ["See a.pdf"] }, letter).map(
    finding => copy "{finding.question} {finding.kind.name} {finding.paragraphs.join("")}".trim()
  )
}

test "answering in another order is no change" {
  expect rows_for([(0, "Dear Minister,"), (3, "No."), (1, "No."), (2, birds), (1, marsh)])
    == ["0 unchanged", "0 warning See a.pdf"]
}

test "the letter's paragraph under another question is added there, and omitted from its own" {
  expect rows_for([(0, "Dear Minister,"), (1, "No."), (1, marsh), (3, birds), (3, "No.")])
    == ["2 omitted paragraph 4", "3 added {birds}", "0 warning See a.pdf"]
}

test "rows go by question, with none first and warnings last" {
  edited = birds.replace("wading", "rare")
  expect rows_for([(0, "Hello."), (3, "Yes."), (2, edited), (1, marsh), (1, "No."), (4, "No.")])
    == [
      "0 added Hello.",
      "0 omitted paragraph 1",
      "1 rearranged",
      "2 edited {edited}",
      "3 added Yes.",
      "3 omitted paragraph 5",
      "4 added No.",
      "0 warning See a.pdf",
    ]
}
