// Copies that came through the lists that --list-address names.
import server/scenarios
import ../main { credits, sheet_of, with_tool }
import ../samples { trains }
import ./drafts { Digit }
import ./mailboxes { against_bypass, mail, road_letter, road_letters }

const named_lists = "--list-address LIST@m.org --list-address consult@m.org"

test "our own lists don't make a message or a person count twice" with scenarios {
  (rewritten, bare) = ("Ann Lee via Consult <list@m.org>", "list@m.org")
  relayed = mail(rewritten, road_letter, id: 0, day: 1, reply_to: "ann@a.org")
    + mail("Ann Lee <ann@a.org>", road_letter, id: 4, day: 4, reply_to: "consult@m.org")
    + mail(bare, road_letter, id: 3, day: 3, reply_to: "cy@a.org")
  direct = road_letters(["Ann Lee <ann@a.org>", "Bob Tan <bob@a.org>"])
  with_tool(() => {
    expect credits("{named_lists} a b", relayed, direct) == [
      "3 senders, 4 responses",
      "unchanged | Ann Lee <ann@a.org> | a:1, b:1",
      "unchanged | Bob Tan <bob@a.org> | b:11",
      "unchanged | cy@a.org | a:23",
      "unchanged | Ann Lee <ann@a.org> | a:12",
    ]
  })
}

test "a list that replaces Ann's own Reply-To doesn't make her two senders" with scenarios {
  ann = "Ann Lee <ann@a.org>"
  direct = road_letters([ann, ann, ann], reply_to: "home@a.org")
  relayed = road_letters([ann], reply_to: "list@m.org")
    + mail("Ann Lee via Consult <consult@m.org>", road_letter, id: 1, day: 2, reply_to: "ann@a.org")
  (order, first, second) =
    each(("a b", "a:1, b:1", "a:12, b:12"), ("b a", "b:1, a:1", "b:12, a:12"))
  bob = mail("bob@a.org", road_letter, day: 4)
  with_tool(() => {
    expect credits("{named_lists} --min-senders 2 {order}", direct + bob, relayed) == [
      "2 senders, 4 responses",
      "unchanged | {ann} (reply to home@a.org) | {first}",
      "unchanged | {ann} (reply to home@a.org) | {second}",
      "unchanged | {ann} (reply to home@a.org) | a:23",
      "unchanged | bob@a.org | a:34",
    ]
  })
}

test "lists that name themselves in parentheses don't make one message a campaign" with scenarios {
  relayed = ["list", "consult"].map(list => {
    author = "\"Bob Tan\" (via {list} Mailing List) <{list}@m.org>"
    road_letters([author], reply_to: "bob@a.org")
  })

  with_tool(() => {
    expect credits("{named_lists} a b", road_letters(["Bob Tan <bob@a.org>"]), relayed.join(""))
      == List.filled(2, "added | Bob Tan <bob@a.org> | a:1, b:1, b:12")
  })
}

test "a list's copy takes no Reply-To unless it has none, and the direct copies all have one"
    with scenarios {
  (direct, relayed, expected): (List<Text>, Str, List<Text>) = each(
    (["home@a.org", ""], "list@m.org", ["ann@a.org"]),
    (
      ["home@a.org", "work@a.org"],
      "list@m.org",
      ["ann@a.org", "ann@a.org (reply to home@a.org)", "ann@a.org (reply to work@a.org)"],
    ),
    (
      ["home@a.org"],
      "list@m.org, work@a.org",
      ["ann@a.org (reply to home@a.org)", "ann@a.org (reply to work@a.org)"],
    ),
  )
  input = (direct + [relayed]).map(
    reply_to => mail("ann@a.org", ["No."], id: 1, day: 1, reply_to: reply_to)
  )
  with_tool(() => {
    expect sheet_of("{named_lists} -", input.join("")).map(row => row.author) == expected
  })
}

test "three people whose shared Reply-To a list replaced are three, whoever also came directly"
    with scenarios {
  address = each("action@c.org", "no-reply@c.org")
  authors = ["Ann Lee", "Bob Tan", "Cy Young"].map(name => "{name} <{address}>")
  direct = road_letters(authors[..each(0..=3)], reply_to: "info@c.org")
  relayed = road_letters(authors, reply_to: "list@m.org")
  with_tool(() => {
    expect credits("{named_lists} {each("a b", "b a")}", direct, relayed)[0]
      == "3 senders, 3 responses"
  })
}

test "of three people at one address, just the one who also came directly gets a Reply-To back"
    with scenarios {
  authors = ["Ann Lee", "Bob Tan", "Cy Young"].map(name => "{name} <action@marsh.example>")
  letter: List<Text> = [against_bypass, trains]
  relayed = List.filled_by(3, at => {
    mail(authors[at], letter, id: at + 1, day: at + 4, reply_to: "list@ministry.example")
  })

  direct = mail(authors[0], letter, id: 1, day: 4, reply_to: "info@marsh.example")
  with_tool(() => {
    expect credits("--list-address list@ministry.example a b", relayed.join(""), direct) == [
      "3 senders, 3 responses",
      "unchanged | {authors[0]} (reply to info@marsh.example) | a:1, b:1",
      "unchanged | {authors[1]} | a:12",
      "unchanged | {authors[2]} | a:23",
    ]
  })
}

test "a message stays the list's own if it has no Reply-To that counts" with scenarios {
  author = "Ann via Consult <list@m.org>"
  reply_to = each("", "list@m.org", "consult@m.org", "no-reply@a.org")
  with_tool(() => {
    expect credits("{named_lists} a", mail(author, road_letter, day: 1, reply_to: reply_to))[0]
      == "added | {author} | a:1"
  })
}

test "a list that isn't named is read like any other sender" with scenarios {
  author = "Ann via Friends <friends@m.org>"
  with_tool(() => {
    expect credits("{named_lists} a", mail(author, road_letter, day: 1, reply_to: "ann@a.org"))[0]
      == "added | {author} (reply to ann@a.org) | a:1"
  })
}

// Ann spells her name in two ways, and the last three people share an address.
table Writer | name: Str      | address: Str {
  ann        | "Ann Lee"      | "ann@a.org"
  annie      | "Annie"        | "ann@a.org"
  nameless   | ""             | "bob@a.org"
  traveler   | "Cy via Ferry" | "cy@a.org"
  dee        | "Marsh (Dee)"  | "action@c.org"
  eve        | "Marsh (Eve)"  | "action@c.org"
  renee      | "Renée"        | "action@c.org"
}

fn Writer.author(self) -> Text {
  if @name.is_empty() { @address } else { "{@name} <{@address}>" }
}

type Route =
  | direct
  | gains_reply_to
  | rewritten
  | rewritten_and_folded
  | rewritten_with_both
  | rewritten_in_parentheses

// Returns the From and Reply-To that the writer's message arrives with. Every list replaces their
// own Reply-To, if they gave one.
fn Route.addresses(self, writer: Writer, own_reply_to: Str?) -> (Text, Text?) {
  via = if writer.name.is_empty() { "" } else { "{writer.name} via Consult" }
  match self {
    :direct => (writer.author(), own_reply_to)
    :gains_reply_to => (writer.author(), "Consult <CONSULT@m.org>")
    :rewritten => ("{via} <list@m.org>", writer.address)
    :rewritten_and_folded => ("\"{via.replace(" via", "\n\tvia")}\" <List@M.org>", writer.author())
    :rewritten_with_both => ("{via} <list@m.org>", "consult@m.org, {writer.address}")
    :rewritten_in_parentheses => {
      name = if writer.name.is_empty() { "" } else { "\"{writer.name}\" (via Consult List)" }
      ("{name} <list@m.org>", writer.address)
    }
  }
}

data Arrival { writer: Writer, route: Route, is_second_message: Bool, has_id: Bool }

fn Arrival.written(self, route: Route, own_reply_to: Str? = none) -> Text {
  day = if @is_second_message { 2 } else { 1 }
  (author, reply_to) = route.addresses(@writer, own_reply_to)
  mail(author, road_letter, id: if @has_id { day } else { none }, day: day, reply_to: reply_to)
}

test "the table is as if each message had come directly, whichever named list it came through" (
  arrivals: List<Arrival>,
) with scenarios {
  // The line numbers would differ, so only the rest of each row is compared.
  relayed = arrivals.map(arrival => arrival.written(arrival.route)).join("")
  direct = arrivals.map(arrival => arrival.written(:direct)).join("")
  with_tool(() => {
    expect sheet_of("{named_lists} -", relayed).map(row => row.without_source())
      == sheet_of("-", direct).map(row => row.without_source())
  })
}

test "a list's copy of a message that also came directly changes nothing, whatever its Reply-To" (
  arrivals: List<Arrival>,
  choices: [Digit; 7],
  is_direct_first: Bool,
) with scenarios {
  options: [Str?; 4] = [none, "home@a.org", "home@a.org", "work@a.org"]
  reply_tos = choices.map(choice => options[choice])
  relayed = arrivals.map(sent => sent.written(sent.route, reply_tos[Int(sent.writer)])).join("")
  direct = arrivals.map(sent => sent.written(:direct, reply_tos[Int(sent.writer)])).join("")
  with_tool(() => {
    input = if is_direct_first { direct + relayed } else { relayed + direct }
    expect sheet_of("{named_lists} -", input).map(row => row.without_source())
      == sheet_of("-", direct).map(row => row.without_source())
  })
}
