// One decoded message: who sent it, and what it says.
import unicode
import zone
import extra/mime
import ./body { Body }
import ./prose { Paragraph }

// Two responses are from the same person if their Senders are equal. Campaign sites often send
// everyone's letters from one address, and tell people apart by Reply-To or just by name.
pub data Sender {
  address: Text,
  reply_to: Text = "",  // This is empty unless it differs from the address.
  name: Text = "",      // This is empty unless no address identifies the person.
}

pub Sender is Ordered

// The table shows a message as it was first read. If its copies differ, that depends on the order
// of the mailboxes, so it's grouped by this version, which doesn't.
pub data Canonical { date: Text, author: Text, paragraphs: List<Paragraph> }

pub data Response {
  sender: Sender,
  name: Text = "",             // the `name_key` of the name in From, or empty if there's none
  author: Text = "",           // the sender's name and address, for display
  is_from_list: Bool = false,  // whether its From or Reply-To is a named list
  message_id: Text? = none,
  date: Text = "",  // in UTC, or as it was written if that can't be worked out
  subject: Text = "",
  paragraphs: List<Paragraph>,
  sign_off: List<Text> = [],  // the paragraphs that were set apart from those, if any
  restarts: List<Size> = [],  // the paragraphs, as decoded, at which a section starts over in HTML
  warnings: List<Text> = [],
  sources: List<Text> = [],           // FILE:LINE for each copy that was found
  canonical: Canonical? = none,       // if there's more than one copy
  original: List<Paragraph>? = none,  // if the paragraphs have since been cut up or added to
}

// Returns the paragraphs as they were read, with their questions, labels and sign-offs.
pub fn Response.as_sent(self) -> [Paragraph] {
  if @original is some(paragraphs) { paragraphs } else { @paragraphs }
}

// Returns the date, author and paragraphs that the table shows.
pub fn Response.as_shown(self) -> (Str, Str, [Paragraph]) { (@date, @author, @paragraphs) }

// Returns the ones that grouping goes by.
pub fn Response.as_grouped(self) -> (Str, Str, [Paragraph]) {
  version = @canonical else return @as_shown()
  (version.date, version.author, version.paragraphs)
}

// All that the search for form letters gets to see of a response. The date and author only say
// which of two comes first.
pub data Writing { date: Str, author: Str, paragraphs: [Paragraph], sender: Sender }

pub fn Response.writing(self) -> Writing {
  (date, author, paragraphs) = @as_grouped()
  Writing { date, author, paragraphs, sender: @sender }
}

// Campaigns and answers go by writings, so a sign-off that was set apart can't count toward either.
pub proof fn a_writing_has_no_sign_off(response: Response, sign_off: List<Text>) {
  claim Response { ..response, sign_off }.writing() == response.writing()
}

// What two copies of one message have in common. Mail servers add headers, banners and footers on
// the way, so the text only counts where there's no Message-ID.
pub type Fingerprint =
  | by_id(message_id: Text)
  | by_content(date: Text, subject: Text, paragraphs: List<Paragraph>)

pub fn Response.fingerprint(self) -> Fingerprint {
  if @message_id is some(id) { :by_id(id) } else { :by_content(@date, @subject, @as_sent()) }
}

fn is_impersonal(address: Str) -> Bool {
  user = address.cut('@').0.replace("-", "").replace("_", "").replace(".", "")
  user is "" | "noreply" | "donotreply"
}

fn mailboxes(headers: mime.Headers, field: Str) -> List<mime.Mailbox> {
  mime.parse_mailboxes_lossy(headers.get(field) else [])
}

// One of the ministry's own distribution lists.
pub type ListAddress = Text where it.has('@'), "an address needs an @"

fn is_list(address: Str, lists: [ListAddress]) -> Bool {
  lists.any(list => list.equals_no_case_ascii(address))
}

fn is_from_list(headers: mime.Headers, lists: [ListAddress]) -> Bool {
  if lists.is_empty() { return false }
  named = mailboxes(headers, "from").first_items(1) + mailboxes(headers, "reply-to")
  named.any(mailbox => is_list(mailbox.address, lists))
}

// Returns a field's decoded value with single spaces, since mailboxes may fold it differently.
fn field_text(headers: mime.Headers, field: Str) -> Text {
  prose.paragraphs(headers.get_text(field) else "").join(" ")
}

fn is_quote(char: Char) -> Bool { char is '"' | '\'' | '‘' | '’' | '“' | '”' | '„' | '«' | '»' }

// Two names are the same if their keys are. Case, white space and enclosing quotes don't count.
fn name_key(name: Str) -> Text {
  chars = unicode.words(name).join("").char_list()
  var inner = chars[..]
  while inner is [first, .., last] and is_quote(first) and is_quote(last) {
    inner = inner[1..inner.size - 1]
  }

  unicode.name_key(inner.map(char => "{char}").join(""))
}

// Returns all that comes before the "<" of From's first address, if it has parentheses. The parser
// would drop those as comments.
fn name_with_comments(from: [u8]) -> Text? {
  var name = List<u8>(), depth = 0, is_quoted = false, is_escaped = false, has_address = false
  for byte in from {
    match byte {
      _ if is_escaped => is_escaped = false
      '\\' if is_quoted or depth > 0 => {
        is_escaped = true
        continue
      }
      '"' if depth == 0 => {
        is_quoted = not is_quoted
        continue
      }
      _ if is_quoted => {}
      '(' => depth += 1
      ')' if depth > 0 => depth -= 1
      _ if depth > 0 => {}
      '@' => has_address = true
      ',' if has_address => return none
      '<' => return if name.has('(') { mime.decode_header_text(name.trim()) } else { none }
      else => {}
    }

    name.push(byte)
  }

  none
}

// The older form of From has the name in parentheses, as in "ann@example.org (Ann Lee)".
fn display_name(headers: mime.Headers) -> Text {
  if name_with_comments(headers.get("from") else []) is some(whole) { return whole }

  written = field_text(headers, "from")
  name = mailboxes(headers, "from").first()?.name else return written
  if name.is_empty() and written.cut('(').1 is some(rest) { rest.cut_last(')').0 } else { name }
}

// If a field is just a name, the parser returns that as its address, still quoted and encoded.
fn address_key(address: Str) -> Text {
  if address.has('@') { return address.lower_ascii() }
  name_key(mime.decode_header_text(address).replace("\\", ""))
}

// Returns the sender as far as one header can tell. attribution.stet does the rest.
fn sender_of(headers: mime.Headers, name: Str, lists: [ListAddress]) -> Sender {
  address = address_key(mailboxes(headers, "from").first()?.address else "")
  reply_tos = mailboxes(headers, "reply-to").map(mailbox => mailbox.address.lower_ascii())
  reply_to = reply_tos.first_where(written => not is_list(written, lists)) else ""
  is_personal = address_key(reply_to) != address and not is_impersonal(reply_to)
  if is_personal { return Sender { address, reply_to } }
  if is_impersonal(address) { return Sender { address, name } }
  Sender { address }
}

// Takes off the last " via " or " (via ", and what follows.
fn without_list_name(name: Str) -> Str {
  starts = [" via ", " (via "].filter_map(mark => name.bytes.find_last_bytes(mark))
  name[..(starts.max() else name.size)]
}

// Returns a Response's sender, name and author.
fn byline_of(headers: mime.Headers, lists: [ListAddress]) -> (Sender, Text, Text) {
  name = display_name(headers)
  key = name_key(name)
  sender = sender_of(headers, key, lists)
  author = field_text(headers, "from")
  if sender.reply_to.is_empty() { return (sender, key, author) }
  if not is_list(sender.address, lists) {
    return (sender, key, "{author} (reply to {sender.reply_to})")
  }

  // The list rewrote From as "Ann Lee via Consult", and put her address in Reply-To.
  spaced = prose.paragraphs(name).join(" ")
  own_name = without_list_name(spaced)
  own_author = if own_name.is_empty() { sender.reply_to } else { "{own_name} <{sender.reply_to}>" }
  (Sender { address: address_key(sender.reply_to) }, name_key(own_name), own_author)
}

fn date_of(headers: mime.Headers) -> Text {
  written = field_text(headers, "date")
  parsed = zone.parse_email_date(written) else return written
  moment = parsed.moment() else return written
  "{moment}".replace(".000Z", "Z")
}

fn message_id_of(headers: mime.Headers) -> Text? {
  ids = mime.parse_message_ids(try headers.get("message-id"))
  if ids.first_where(id => not id.is_empty()) is some(id) { return id }

  // Some web forms leave out the angle brackets.
  written = field_text(headers, "message-id")
  if written.has('@') and not written.has(' ') { written } else { none }
}

// Reads as much as it can of any message, and gives a warning for what it can't.
pub fn Response.decode(bytes: [u8], source: Str, lists: [ListAddress] = []) -> Response {
  (message, problems) = mime.parse(bytes, mime.Limits {})
  body = Body.of(message)
  (sender, name, author) = byline_of(message.headers, lists)
  var paragraphs = List<Paragraph>(), restarts = List<Size>()
  for at, text in body.texts {
    if at > 0 { restarts.push(paragraphs.size) }
    for paragraph in take prose.paragraphs(text) { paragraphs.push(Paragraph.of(paragraph)) }
  }

  Response {
    sender,
    name,
    author,
    is_from_list: is_from_list(message.headers, lists),
    message_id: message_id_of(message.headers),
    date: date_of(message.headers),
    subject: field_text(message.headers, "subject"),
    paragraphs,
    restarts,
    warnings: problems.map(problem => "Text may be missing: {problem}") + body.warnings,
    sources: [source],
  }
}

// Returns each person who sent one of the responses, once.
pub fn senders(responses: [Response]) -> Set<Sender> {
  claim every sender: Sender {
    result.has(sender) == responses.any(response => response.sender == sender)
  }

  Set.of(responses.map(response => response.sender))
}
