// Reads who a message is from, as far as its own From and Reply-To can tell. attribution.stet does
// the rest, which takes the other copies in the run.
import unicode
import extra/mime
import ./header { field_text }
import ./prose

// Two responses are from the same person if their Senders are equal. Campaign sites often send
// everyone's letters from one address, and tell people apart by Reply-To or just by name.
pub data Sender {
  address: Text,
  reply_to: Text = "",  // This is empty unless it differs from the address.
  name: Text = "",      // This is empty unless no address identifies the person.
}

pub Sender is Ordered

// Who a copy is credited to.
pub data Byline {
  sender: Sender,
  name: Text,    // the `name_key` of the name in From, or empty if there's none
  author: Text,  // the sender's name and address, for display
}

pub Byline is Ordered

fn is_impersonal(address: Str) -> Bool {
  user = address.cut('@').0.replace("-", "").replace("_", "").replace(".", "")
  user is "" | "noreply" | "donotreply"
}

fn mailboxes(headers: mime.Headers, field: Str) -> List<mime.Mailbox> {
  mime.parse_mailboxes_lossy(headers.get(field) else [])
}

// One of the ministry's own distribution lists.
pub type ListAddress = Text where it.has('@'), "an address needs an @"

fn is_list(address: Str, lists: [ListAddress]) -> Bool {
  lists.any(list => list.equals_no_case_ascii(address))
}

pub fn is_from_list(headers: mime.Headers, lists: [ListAddress]) -> Bool {
  if lists.is_empty() { return false }
  named = mailboxes(headers, "from").first_items(1) + mailboxes(headers, "reply-to")
  named.any(mailbox => is_list(mailbox.address, lists))
}

fn is_quote(char: Char) -> Bool { char is '"' | '\'' | '‘' | '’' | '“' | '”' | '„' | '«' | '»' }

// Two names are the same if their keys are. Case, white space and enclosing quotes don't count.
fn name_key(name: Str) -> Text {
  chars = unicode.words(name).join("").char_list()
  var inner = chars[..]
  while inner is [first, .., last] and is_quote(first) and is_quote(last) {
    inner = inner[1..inner.size - 1]
  }

  unicode.name_key(inner.map(char => "{char}").join(""))
}

// Returns all that comes before the "<" of From's first address, if it has parentheses. The parser
// would drop those as comments.
fn name_with_comments(from: [u8]) -> Text? {
  var name = List<u8>(), depth = 0, is_quoted = false, is_escaped = false, has_address = false
  for byte in from {
    match byte {
      _ if is_escaped => is_escaped = false
      '\\' if is_quoted or depth > 0 => {
        is_escaped = true
        continue
      }
      '"' if depth == 0 => {
        is_quoted = not is_quoted
        continue
      }
      _ if is_quoted => {}
      '(' => depth += 1
      ')' if depth > 0 => depth -= 1
      _ if depth > 0 => {}
      '@' => has_address = true
      ',' if has_address => return none
      '<' => return if name.has('(') { mime.decode_header_text(name.trim()) } else { none }
      else => {}
    }

    name.push(byte)
  }

  none
}

// The older form of From has the name in parentheses, as in "ann@example.org (Ann Lee)".
fn display_name(headers: mime.Headers) -> Text {
  if name_with_comments(headers.get("from") else []) is some(whole) { return whole }

  written = field_text(headers, "from")
  name = mailboxes(headers, "from").first()?.name else return written
  if name.is_empty() and written.cut('(').1 is some(rest) { rest.cut_last(')').0 } else { name }
}

// If a field is just a name, the parser returns that as its address, still quoted and encoded.
fn address_key(address: Str) -> Text {
  if address.has('@') { return address.lower_ascii() }
  name_key(mime.decode_header_text(address).replace("\\", ""))
}

// The name only counts here if no address identifies the person.
fn sender_of(headers: mime.Headers, name: Str, lists: [ListAddress]) -> Sender {
  address = address_key(mailboxes(headers, "from").first()?.address else "")
  reply_tos = mailboxes(headers, "reply-to").map(mailbox => mailbox.address.lower_ascii())
  reply_to = reply_tos.first_where(written => not is_list(written, lists)) else ""
  is_personal = address_key(reply_to) != address and not is_impersonal(reply_to)
  if is_personal { return Sender { address, reply_to } }
  if is_impersonal(address) { return Sender { address, name } }
  Sender { address }
}

// Takes off the last " via " or " (via ", and what follows.
fn without_list_name(name: Str) -> Str {
  starts = [" via ", " (via "].filter_map(mark => name.bytes.find_last_bytes(mark))
  name[..(starts.max() else name.size)]
}

pub fn Byline.of(headers: mime.Headers, lists: [ListAddress]) -> Byline {
  name = display_name(headers)
  key = name_key(name)
  sender = sender_of(headers, key, lists)
  author = field_text(headers, "from")
  if sender.reply_to.is_empty() { return Byline { sender, name: key, author } }
  if not is_list(sender.address, lists) {
    return Byline { sender, name: key, author: "{author} (reply to {sender.reply_to})" }
  }

  // The list rewrote From as "Ann Lee via Consult", and put her address in Reply-To.
  spaced = prose.paragraphs(name).join(" ")
  own_name = without_list_name(spaced)
  own_author = if own_name.is_empty() { sender.reply_to } else { "{own_name} <{sender.reply_to}>" }
  Byline {
    sender: Sender { address: address_key(sender.reply_to) },
    name: name_key(own_name),
    author: own_author,
  }
}
