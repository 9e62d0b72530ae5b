import ./response { Response }

fn decoded(message: Str, lists: [ListAddress] = []) -> Response {
  Response.decode(message, "inbox:1", lists)
}

fn is_same_sender(first: Str, second: Str) -> Bool {
  decoded("{first}\n\n").sender == decoded("{second}\n\n").sender
}

test "a sender is known by their address, however it's written" {
  expect is_same_sender("From: Ann <ANN@a.org>", "From: ann@a.org\nReply-To: ann@a.org")
  expect not is_same_sender("From: Ann <ann@a.org>", "From: Ann <ann@b.org>")
  expect is_same_sender(
    "From: act@c.org\nReply-To: ANN@a.org",
    "From: act@c.org\nReply-To: ann@a.org",
  )
}

test "people who write through a campaign's site are told apart" {
  user = each("no-reply", "NoReply", "do_not_reply", "do.not.reply")
  expect not is_same_sender("From: Ann <{user}@c.org>", "From: Bob <{user}@c.org>")
  expect not is_same_sender(
    "From: act@c.org\nReply-To: a@a.org",
    "From: act@c.org\nReply-To: b@a.org",
  )
}

test "case, white space and enclosing quotes make no difference to a name" {
  name = each(
    "RENÉE \t ROY",
    "RenéeRoy",
    `" Renée Roy "`,
    `"'Renée Roy'"`,
    `"\"Renée Roy\""`,
    "“Renée\u{a0}Roy”",
    "=?iso-8859-1?Q?=22Ren=E9e_Roy=22?=",
  )
  address = each("<no-reply@c.org>", "<>", "")
  expect is_same_sender("From: {name} {address}", "From: Renée Roy {address.upper_ascii()}")
  expect not is_same_sender("From: {name} {address}", "From: Renee Roy {address}")
}

test "a name tells people apart even if From is in the older form, or damaged" {
  form = each("From: no-reply@c.org (NAME)", "From: NAME <no-reply@c.org", "From: NAME")
  expect not is_same_sender(form.replace("NAME", "Ann Lee"), form.replace("NAME", "Bob Tan"))
}

// A piece of a name, as it's written in From and as it reads.
table NamePiece | written: Str                  | read: Str {
  word          | "Marsh"                       | "Marsh"
  quoted        | `"Lee, (A) <3"`               | "Lee, (A) <3"
  encoded       | "=?utf-8?Q?Ren=C3=A9e:_(R)?=" | "Renée: (R)"
  aside         | "(Ann\n Lee)"                 | "(Ann Lee)"
  nested        | "(Ann (Nan) Lee)"             | "(Ann (Nan) Lee)"
  punctuated    | `(Lee, "Nan: <ann@a.org>;)`   | `(Lee, "Nan: <ann@a.org>;)`
  escaped       | `(Ann \" :-\))`               | `(Ann " :-))`
  encoded_aside | "(=?iso-8859-1?Q?Ren=E9e?=)"  | "(Renée)"
}

test "all that comes before the address is the name" (first: NamePiece, rest: List<NamePiece>) {
  pieces = [first] + rest
  name = pieces.map(piece => piece.written).join(" ")
  response = decoded("From: {name} <action@c.org>{each("", " (work)", ", Bob (B) <b@c.org>")}\n\n")
  expect response.name == name_key(pieces.map(piece => piece.read).join(" "))
  expect response.sender == Sender { address: "action@c.org" }
}

test "parentheses after an address only give the name if there's no other" {
  (from, name) = each(
    ("ann@a.org (Ann Lee)", "annlee"),
    ("<ann@a.org> (Ann Lee)", "annlee"),
    ("ann@a.org (Ann <3)", "ann<3"),
    ("ann@a.org (Ann Lee), Bob <bob@a.org>", "annlee"),
    ("Ann Lee <ann@a.org> (work)", "annlee"),
  )
  expect decoded("From: {from}\n\n").name == name
  expect decoded("From: {from}\n\n").sender == Sender { address: "ann@a.org" }
}

test "a list's copy loses just the last via in its name, in either form" {
  name = each("Ann", "Ann via Ferry", "Ann (via Ferry)", "Ann (viable)")
  from = "From: {name} {each("via roads", "(via roads Mailing List)")} <roads@m.org>"
  expect decoded("{from}\nReply-To: ann@a.org\n\n", ["roads@m.org"]).author == "{name} <ann@a.org>"
}
