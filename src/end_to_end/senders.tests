// Who counts as one sender.
import server/scenarios
import ../main { credits, with_tool }
import ./mailboxes { mail, road_letter, road_letters }

test "three people behind one address are a campaign, over all the mailboxes" with scenarios {
  a = road_letters(["Ann Lee <action@c.org>", "Bob Tan <action@c.org>"])
    + "My farm floods each winter.\n\n"
  b = mail("Cy Young <action@c.org>", road_letter, id: 3, day: 6)
  with_tool(() => {
    expect credits("a b", a, b) == [
      "3 senders, 3 responses",
      "unchanged | Ann Lee <action@c.org> | a:1",
      "added | Bob Tan <action@c.org> | a:11",
      "unchanged | Cy Young <action@c.org> | b:1",
    ]
  })
}

test "three people behind one Reply-To are a campaign" with scenarios {
  authors = ["Ann Lee", "Bob Tan", "Cy Young"].map(name => "{name} <noreply@c.org>")
  with_tool(() => {
    expect credits("a", road_letters(authors, reply_to: "info@c.org")) == [
      "3 senders, 3 responses",
      "unchanged | Ann Lee <noreply@c.org> (reply to info@c.org) | a:1",
      "unchanged | Bob Tan <noreply@c.org> (reply to info@c.org) | a:12",
      "unchanged | Cy Young <noreply@c.org> (reply to info@c.org) | a:23",
    ]
  })
}

test "people behind one address aren't each other's duplicates" with scenarios {
  letters = ["Ann Lee", "Bob Tan", "Cy Young"].map(
    name => mail("{name} <action@c.org>", road_letter, day: 4)
  )
  with_tool(() => {
    expect credits("a b", letters.join(""), letters[1]) == [
      "3 senders, 3 responses",
      "unchanged | Ann Lee <action@c.org> | a:1",
      "unchanged | Bob Tan <action@c.org> | a:10, b:1",
      "unchanged | Cy Young <action@c.org> | a:19",
    ]
  })
}

test "two names and a missing one are one sender, whatever --min-senders is" with scenarios {
  authors = ["Ann Lee", "ANN LEE", "Annie"].map(name => "{name} <ann@a.org>")
    + ["ann@a.org", "Bob Tan <bob@a.org>"]
  with_tool(() => {
    expect credits("--min-senders 2 a", road_letters(authors))[0] == "2 senders, 5 responses"
  })
}

test "the nameless messages of a shared address are one more sender" with scenarios {
  authors = ["Ann Lee", "Bob Tan", "Cy Young", "ANN LEE"].map(name => "{name} <action@c.org>")
    + ["action@c.org", "action@c.org"]
  with_tool(() => {
    expect credits("a", road_letters(authors))[0] == "4 senders, 6 responses"
  })
}

test "people whose names are in parentheses before one address are a campaign" with scenarios {
  authors = ["Ann Lee", "Bob Tan", "Cy Young", "Dee Cole"].map(
    name => "Save the Marsh ({name}) <action@c.org>"
  ) + [`"Save the Marsh (Ann Lee)" <action@c.org>`]
  with_tool(() => {
    expect credits("a", road_letters(authors)) == [
      "4 senders, 5 responses",
      "unchanged | Save the Marsh (Ann Lee) <action@c.org> | a:1",
      "unchanged | Save the Marsh (Bob Tan) <action@c.org> | a:11",
      "unchanged | Save the Marsh (Cy Young) <action@c.org> | a:21",
      "unchanged | Save the Marsh (Dee Cole) <action@c.org> | a:31",
      `unchanged | "Save the Marsh (Ann Lee)" <action@c.org> | a:41`,
    ]
  })
}

test "a site may use one name and ID for everyone, with a Reply-To for each" with scenarios {
  letters = ["ann", "bob", "cy"].map(user => {
    mail("Save the Marsh <action@c.org>", road_letter, id: 1, day: 4, reply_to: "{user}@a.org")
  })

  with_tool(() => {
    expect credits("a", letters.join("")) == [
      "3 senders, 3 responses",
      "unchanged | Save the Marsh <action@c.org> (reply to ann@a.org) | a:1",
      "unchanged | Save the Marsh <action@c.org> (reply to bob@a.org) | a:12",
      "unchanged | Save the Marsh <action@c.org> (reply to cy@a.org) | a:23",
    ]
  })
}

test "a copy that gained a Reply-To is the same message, in either order" with scenarios {
  direct = road_letters(["Ann Lee <ann@a.org>", "Bob Tan <bob@a.org>", "Dee Cole <dee@a.org>"])
  relayed = mail("Dee Cole <dee@a.org>", road_letter, id: 2, day: 3, reply_to: "consult@m.org")
  (order, sources) = each(("a b", "a:1, b:21"), ("b a", "b:21, a:1"))
  with_tool(() => {
    expect credits(order, relayed, direct) == [
      "3 senders, 3 responses",
      "unchanged | Ann Lee <ann@a.org> | b:1",
      "unchanged | Bob Tan <bob@a.org> | b:11",
      "unchanged | Dee Cole <dee@a.org> | {sources}",
    ]
  })
}

test "three people who came through a list are still three if one also came directly"
    with scenarios {
  authors = ["Ann Lee", "Bob Tan", "Cy Young"].map(name => "{name} <action@c.org>")
  relayed = road_letters(authors, reply_to: "consult@m.org")
  with_tool(() => {
    expect credits("a b", relayed, road_letters(authors[..1])) == [
      "3 senders, 3 responses",
      "unchanged | Ann Lee <action@c.org> | a:1, b:1",
      "unchanged | Bob Tan <action@c.org> (reply to consult@m.org) | a:12",
      "unchanged | Cy Young <action@c.org> (reply to consult@m.org) | a:23",
    ]
  })
}
