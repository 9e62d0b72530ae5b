// mailsort MBOX...
//
// Reads the mailboxes and prints the table. No other module reads or writes anything.
import cli
import io
import ./byline { ListAddress }
import ./corpus { MinSenders }
import ./grouping { Grouping }
import ./inbox
import ./mailbox
import ./prose { Paragraph }
import ./questions { Questions }
import ./report
import ./response { Response }
import ./sheet
import ./sign_offs
import ./turnout

// Finds the form letters in a consultation's mailboxes, and what each sender added to them.
data Options {
  mailboxes: Mailboxes,  // an mbox file, or - for standard input
  format: Format = :text,  // text to read, or csv for a spreadsheet
  min_senders: MinSenders = 3,  // how many people have to send a text for it to be a campaign
  ignore: cli.File?,  // paragraphs to leave out everywhere, such as your mail server's banner
  lists: List<ListAddress>,  // the address of one of your own distribution lists
  questions: cli.File?,  // your own questions, one to a paragraph, to sort the answers by
  sign_offs: Bool,  // show each closing, with its name and address, apart from the response
}

type Format = text | csv
type Mailboxes = List<cli.FileOrDash> where it.size > 0

Options is cli.Cli {
  mailboxes as "MBOX", format as "--format", lists as "--list-address ADDRESS"
}

fn read_ignored(file: cli.File?) -> List<Text> {
  if file is some(named) { prose.paragraphs(io.read_text(named.path())) } else { [] }
}

fn read_questions(file: cli.File?) -> Questions? {
  Questions.parse(io.read_text((try file).path()))
}

fn splitting_warnings(message: mailbox.Message, file_name: Str) -> List<Text> {
  message.doubtful_lines.map(number => "Another message may start at {file_name}:{number}")
}

fn copy_of(
  message: mailbox.Message,
  file_name: Str,
  ignored: [Text],
  lists: [ListAddress],
  asked: Questions?,
  has_sign_offs: Bool,
) -> Response {
  // Only whole paragraphs that are word for word in the list are left out.
  spec decoded = Response.decode(message.bytes, "{file_name}:{message.line_number}", lists)
  spec whole = Response {
    ..decoded,
    paragraphs: decoded.paragraphs.filter(paragraph => not ignored.has(paragraph.text)),
    warnings: decoded.warnings + splitting_warnings(message, file_name),
  }

  spec places = if has_sign_offs { sign_offs.find(decoded, asked) } else { Set<Size>() }
  spec sign_off = sign_offs.texts(decoded.paragraphs, places, ignored, asked)
  claim match asked {
    none if places.is_empty() => result == whole
    none => result == Response {
      ..whole,
      paragraphs: sign_offs.rest(decoded.paragraphs, places, ignored),
      sign_off,
      original: whole.paragraphs,
    }
    some(known) => result == Response {
      ..whole,
      paragraphs: prose.by_question(
        known.sort(decoded.paragraphs, ignored, decoded.restarts, places).paragraphs
      ),
      sign_off,
      warnings: whole.warnings
        + known.sort(decoded.paragraphs, ignored, decoded.restarts, places).warnings,
      original: whole.paragraphs,
    }
  }

  // The questions and the sign-off have no bearing on who sent it, or on which message it is.
  claim result.sender == whole.sender and result.fingerprint() == whole.fingerprint()

  var response = Response.decode(message.bytes, "{file_name}:{message.line_number}", lists)
  response.warnings += splitting_warnings(message, file_name)
  signed = if has_sign_offs { sign_offs.find(response, asked) } else { Set<Size>() }
  response.sign_off = sign_offs.texts(response.paragraphs, signed, ignored, asked)
  var own: List<Paragraph>? = none
  if asked is some(known) {
    answers = known.sort(response.paragraphs, ignored, response.restarts, signed)
    response.warnings += answers.warnings

    // From here on, nothing can depend on the order in which the questions were answered.
    own = prose.by_question(answers.paragraphs)
  } else if not signed.is_empty() {
    own = sign_offs.rest(response.paragraphs, signed, ignored)
  }

  response.paragraphs.retain(paragraph => not ignored.has(paragraph.text))
  if take own is some(paragraphs) {
    response.original = replace(edit response.paragraphs, paragraphs)
  }

  response
}

fn read_mailbox(
  edit copies: List<Response>,
  file: cli.FileOrDash,
  ignored: [Text],
  lists: [ListAddress],
  asked: Questions?,
  has_sign_offs: Bool,
) {
  reader = io.reader_or_stdin(file.path())
  messages = mailbox.split(reader.read_all())
  copies += messages.map(
    message => copy_of(message, file.text(), ignored, lists, asked, has_sign_offs)
  )
}

fn log_summary(responses: [Response]) {
  messages = responses.sum(response => response.sources.size)
  duplicates = messages - responses.size
  flagged = responses.count(response => not response.warnings.is_empty())
  Log.line("mailsort: {messages} read, {duplicates} merged as duplicates, {flagged} with warnings")
}

fn main() -> u8 {
  options = cli.read<Options>("mailsort") catch e { return cli.report(e) }
  ignored = read_ignored(options.ignore) catch e { return io.report(2, "mailsort: {e}") }
  asked = read_questions(options.questions) catch e {
    return match e {
      io.Error(reason) => io.report(2, "mailsort: {reason}")
      questions.Problem(:no_question) => io.report(2, "mailsort: the --questions file is empty")
      questions.Problem(:repeats(later, earlier)) =>
        io.report(2, "mailsort: question {later} repeats question {earlier}")
    }
  }

  var copies = List<Response>()
  for file in options.mailboxes {
    read_mailbox(edit copies, file, ignored, options.lists, asked, options.sign_offs) catch e {
      return match e {
        io.Error(reason) => io.report(2, "mailsort: {reason}")
        mailbox.NotMbox(_) => io.report(2, "mailsort: {file} doesn't begin with an mbox message")
      }
    }
  }

  responses = inbox.collect(copies)
  grouping = Grouping.of(responses, options.min_senders, has_questions: asked is not none)
  turnouts = asked.map(known => turnout.count(known.wordings, responses)) else []
  output = match options.format {
    :text => report.render(grouping, turnouts)
    :csv => sheet.render(grouping, turnouts)
  }

  io.with_stdout(print => print(output)) catch e {
    return io.report(3, "mailsort: the table is incomplete: {e}")
  }

  log_summary(responses)
  0
}
