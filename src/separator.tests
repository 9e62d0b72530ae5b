fn splits(line: Str, following: Str) -> Bool {
  is_separator(line, following.bytes.split('\n').list())
}

test "the separators that mail programs write are recognized" {
  line = each(
    "From ann@example.org Mon Jan  4 10:00:00 2027",
    "From ann@example.org Mon Jan  4 10:00:00 2027\r",
    "From MAILER-DAEMON Mon Jan 04 10:00 2027",
    "From root Mon Jan  4 10:00:00 MET DST 2027",
    "From 1788@xxx Mon Jan 04 10:00:00 +0000 2027",
    "From - Mon Jan 04 10:00:00 2027 -0500",
    "From ann@example.org Mon, 4 Jan 2027 10:00:00 +0100",
    "From ann@example.org 2027-01-04T10:00:00Z",
    "From ann@example.org",
    "From ",
  )
  expect splits(line, "Received: by one\n\tand another\nFROM: ann@example.org\n\nHello")
}

test "every weekday and month is known" {
  weekday = each("Mon Tue Wed Thu Fri Sat Sun".words().list())
  month = each("Jan Feb Mar Apr May Jun Jul Aug Sep Oct Nov Dec".words().list())
  expect splits("From ann {weekday} {month} 4 10:00:00 2027", "Subject: x")
}

test "a sentence isn't a separator, even above a header" {
  line = each(
    "From my window I can see the marsh.",
    "From 9:00 on 4 January 2027 the road is shut.",
    "From Mon Jan 4 10:00:00 2027",
    "From Monday 4 Jan 2027 09:00",
    "From ann@example.org Mon Jan  4 10:00:00 2027 came this reply",
    "From ann@example.org I heard nothing",
    "From - and I mean this - the start",
    "From NOW ON NO MORE",
    "From Ann",
    "From Ann Until Jan 4 10:00 2027",
    "From: ann@example.org",
  )
  expect not splits(line, each("From: ann@example.org\nDate: today\n", "and so on", ""))
}

test "a separator needs a header below it" {
  line = "From ann@example.org Mon Jan  4 10:00:00 2027"
  expect splits(line, "Subject: no sender")
  expect not splits(line, each("was the first line: odd", "", ": no"))
  expect not is_separator(line, [])
}

test "a signature that gives an address isn't a separator" {
  expect not splits("From ann@example.org", "Phone: 555 0100\n\nFrom: the marsh")
  expect not splits("From ann@example.org", "Phone: 555 0100")
}
