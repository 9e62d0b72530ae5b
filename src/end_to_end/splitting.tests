// Where messages start, and which version of their text is read.
import server/scenarios { run_command }
import ../main { credits, sheet_of, with_tool }
import ./mailboxes { in_two_versions, mail, road_letter, road_letters, two_versions }

test "a message whose separator isn't recognized doesn't vanish without a warning" with scenarios {
  separator = each(
    "From bob at example.org  Mon Jan  4 10:00:00 2027",
    `From "bob tan"@example.org Mon Jan  4 10:00:00 2027`,
    "From  Mon Jan  4 10:00:00 2027",
    "From bob Mon Jan  4 10:00:00 2027 remote from farm",
    "From bob Mon Jan  4 10:00:00 2027\n>From bob Mon Jan  4 10:00:00 2027",
    "\u{feff}From bob at example.org  Mon Jan  4 10:00:00 2027",
  )
  ann = "From: ann\nContent-Type: multipart/mixed; boundary=b\n\n--b\n\nNo.\n--b--\n"
  input = "From ann Mon Jan  4 10:00:00 2027\n{ann}\n{separator}\nFrom: bob\n\nYes.\n"
  with_tool(() => {
    expect sheet_of("-", input).map(row => row.text) == ["No.", "Another message may start at -:10"]
  })
}

test "whatever its From line says, a message is listed or pointed to" (words: List<Text>)
    with scenarios {
  separator = "From {words.join(" ").replace("\n", " ")}"
  header = each("From: bob", "Received: by a\r\n\tand b\r\nnot a field\r\nFROM: bob")
  input = mail("ann", ["No."], id: 1) + "{separator}\n{header}\n\nYes.\n"
  with_tool(() => {
    rows = sheet_of("-", input)
    is_listed = rows.any(row => row.author == "bob")
    is_pointed_to = rows.any(row => row.kind == "warning" and row.text.ends_with("-:8"))
    expect is_listed != is_pointed_to
  })
}

test "a sentence with a timestamp doesn't split a message, even above a URL" with scenarios {
  (sentence, url) = ("From noon Mon Jan 4 12:00 2027", "https://example.org/closure")
  input = mail("ann", ["The times are below.", "{sentence}\n{url}", "That is too soon."], id: 1)
    + mail("MAILER-DAEMON", ["Keep the marsh."], id: 2, envelope: "MAILER-DAEMON")
  with_tool(() => {
    expect sheet_of("-", input).map(row => "{row.author}: {row.text}").sorted() == [
      "MAILER-DAEMON: Keep the marsh.",
      "ann: From noon Mon Jan 4 12:00 2027 https://example.org/closure",
      "ann: That is too soon.",
      "ann: The times are below.",
    ]
  })
}

test "a sender is counted where a file that began with a byte-order mark was joined on"
    with scenarios {
  first = road_letters(["Ann Lee <ann@a.org>", "Bob Tan <bob@a.org>"])
  second = mail("Cy Young <cy@a.org>", road_letter, day: 3)
  with_tool(() => {
    expect credits("a", "\u{feff}{first}\u{feff}{second}") == [
      "3 senders, 3 responses",
      "unchanged | Ann Lee <ann@a.org> | a:1",
      "unchanged | Bob Tan <bob@a.org> | a:11",
      "unchanged | Cy Young <cy@a.org> | a:21",
    ]
  })
}

test "the HTML is read too if over half of its words aren't in the plain version" with scenarios {
  kept = "Keep the marsh."
  input = mail(
    "ann",
    in_two_versions("Please view this as HTML.", "<p>My farm floods.</p>"),
    content_type: two_versions,
  )
    + mail(
      "bob",
      in_two_versions(kept, "<p>{kept}</p><p>Sent by phone</p>"),
      content_type: two_versions,
    )
    + mail(
      "cy",
      in_two_versions(kept, "<p>{kept}</p><p>Our school is nearby.</p>"),
      content_type: two_versions,
    )
  with_tool(() => {
    expect sheet_of("-", input).map(row => "{row.author}: {row.text}") == [
      "ann: Please view this as HTML.",
      "ann: My farm floods.",
      "bob: Keep the marsh.",
      "cy: Keep the marsh.",
      "cy: Keep the marsh.",
      "cy: Our school is nearby.",
    ]
  })
}

test "a mailbox with CRLF, folded headers and encoded parts is decoded into the CSV"
    with scenarios {
  input = """
    From renee@example.org Mon Jan  4 10:00:00 2027
    From: =?iso-8859-1?Q?Ren=E9e?=
     Roy <renee@example.org>
    Date: 4 Jan 2027 11:00:00 +0100
    Subject: The new
     road
    Content-Type: text/plain; charset=iso-8859-1
    Content-Transfer-Encoding: quoted-printable

    My caf=E9 would be cut o=
    ff.

    >From here it looks a poor plan.

    From bob@example.org Mon Jan  4 10:00:00 2027
    From: Bob Tan <bob@example.org>
    Date: 5 Jan 2027 10:00:00 +0000
    Subject: Road
    Content-Type: multipart/mixed; boundary=b

    --b
    Content-Type: text/plain; charset=utf-8
    Content-Transfer-Encoding: base64

    PTErMSBpcyBtb3JlIHRoYW4gaXQgaXMgd29ydGguCg==
    --b
    Content-Type: application/pdf
    Content-Disposition: attachment; filename=map.pdf

    PDF
    --b--


    """
  renee = `"Renée Roy <renee@example.org>","2027-01-04T10:00:00Z","The new road","'-:1"`
  bob = `"Bob Tan <bob@example.org>","2027-01-05T10:00:00Z","Road","'-:15"`
  with_tool(() => {
    run = run_command("--format csv -", input: input.replace("\n", "\r\n"))
    expect run.stdout.split_text("\r\n") == [
      "\u{feff}campaign,senders,responses,kind,text,changes,from,date,subject,source",
      `"individual","","","added","My café would be cut off.","",` + renee,
      `"individual","","","added","From here it looks a poor plan.","",` + renee,
      `"individual","","","added","'=1+1 is more than it is worth.","",` + bob,
      `"individual","","","warning","See the attachment: map.pdf","",` + bob,
      "",
    ]
  })
}
