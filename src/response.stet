// One decoded message: who sent it, and what it says.
import extra/mime
import ./body { Body }
import ./byline { Byline, ListAddress, Sender }
import ./header
import ./prose { Paragraph, no_question }

// A message as the table shows it. Two other jobs can't go by its `paragraphs`:
// - Grouping and counting go by `writing()`, so that the order of the mailboxes can't affect them.
// - Telling copies apart goes by `as_sent()`, so that questions and sign-offs can't affect that.
pub data Response {
  // These three are its Byline.
  sender: Sender,
  name: Text = "",
  author: Text = "",

  is_from_list: Bool = false,  // whether its From or Reply-To is a named list
  message_id: Text? = none,
  date: Text = "",  // in UTC, or as it was written if that can't be worked out
  subject: Text = "",
  paragraphs: List<Paragraph>,
  sign_off: List<Text> = [],  // the paragraphs that were set apart from those, if any
  restarts: List<Size> = [],  // the paragraphs, as decoded, at which a section starts over in HTML
  warnings: List<Text> = [],
  sources: List<Text> = [],  // FILE:LINE for each copy that was found

  // Most responses need neither of these, which saves keeping their text again.
  canonical: Canonical? = none,       // for `writing`, if there's more than one copy
  original: List<Paragraph>? = none,  // for `as_sent`, if the paragraphs have since changed
}

pub fn Response.byline(self) -> Byline { Byline { sender: @sender, name: @name, author: @author } }

// Returns the first copy's paragraphs, with their questions, labels and sign-offs still in them.
pub fn Response.as_sent(self) -> [Paragraph] {
  if @original is some(paragraphs) { paragraphs } else { @paragraphs }
}

// All that the search for form letters gets to see of a response. The date and author only say
// which of two comes first.
pub data Writing { date: Str, author: Str, paragraphs: [Paragraph], sender: Sender }

pub Writing is Ordered

// Holds the writing of a message with several copies. The table shows the first that was read, but
// this is worked out from them all.
pub data Canonical { date: Text, author: Text, paragraphs: List<Paragraph> }

pub fn Canonical.writing(self, sender: Sender) -> Writing {
  Writing { date: @date, author: @author, paragraphs: @paragraphs, sender }
}

pub fn Response.writing(self) -> Writing {
  if @canonical is some(merged) { return merged.writing(@sender) }
  Writing { date: @date, author: @author, paragraphs: @paragraphs, sender: @sender }
}

// Campaigns and answers go by writings, so a sign-off that was set apart can't count toward either.
pub proof fn a_writing_has_no_sign_off(response: Response, sign_off: List<Text>) {
  claim Response { ..response, sign_off }.writing() == response.writing()
}

// What two copies of one message have in common. Mail servers add headers, banners and footers on
// the way, so the text only counts where there's no Message-ID.
pub type Fingerprint =
  | by_id(message_id: Text)
  | by_content(date: Text, subject: Text, paragraphs: List<Paragraph>)

pub fn Response.fingerprint(self) -> Fingerprint {
  if @message_id is some(id) { :by_id(id) } else { :by_content(@date, @subject, @as_sent()) }
}

// Reads as much as it can of any message, and gives a warning for what it can't.
pub fn Response.decode(bytes: [u8], source: Str, lists: [ListAddress] = []) -> Response {
  claim result.original is none
  claim every paragraph in result.paragraphs { paragraph.question == no_question }

  (message, problems) = mime.parse(bytes, mime.Limits {})
  body = Body.of(message)
  Byline { sender, name, author } = Byline.of(message.headers, lists)
  var paragraphs = List<Paragraph>(), restarts = List<Size>()
  for at, text in body.texts {
    if at > 0 { restarts.push(paragraphs.size) }
    for paragraph in take prose.paragraphs(text) { paragraphs.push(Paragraph.of(paragraph)) }
  }

  Response {
    sender,
    name,
    author,
    is_from_list: byline.is_from_list(message.headers, lists),
    message_id: header.message_id_of(message.headers),
    date: header.date_of(message.headers),
    subject: header.field_text(message.headers, "subject"),
    paragraphs,
    restarts,
    warnings: problems.map(problem => "Text may be missing: {problem}") + body.warnings,
    sources: [source],
  }
}

// Returns each person who sent one of the responses, once.
pub fn senders(responses: [Response]) -> Set<Sender> {
  claim every sender: Sender {
    result.has(sender) == responses.any(response => response.sender == sender)
  }

  Set.of(responses.map(response => response.sender))
}
