// mailsort MBOX...
//
// Reads the mailboxes and prints the table. No other module reads or writes anything.
import cli
import io
import ./byline { ListAddress }
import ./corpus { MinSenders }
import ./grouping { Grouping }
import ./inbox
import ./mailbox
import ./prose
import ./questions { Questions }
import ./reading { Settings }
import ./report
import ./response { Response }
import ./sheet
import ./turnout

// Finds the form letters in a consultation's mailboxes, and what each sender added to them.
data Options {
  mailboxes: Mailboxes,  // an mbox file, or - for standard input
  format: Format = :text,  // text to read, or csv for a spreadsheet
  min_senders: MinSenders = 3,  // how many people have to send a text for it to be a campaign
  ignore: cli.File?,  // paragraphs to leave out everywhere, such as your mail server's banner
  lists: List<ListAddress>,  // the address of one of your own distribution lists
  questions: cli.File?,  // your own questions, one to a paragraph, to sort the answers by
  sign_offs: Bool,  // show each closing, with its name and address, apart from the response
}

type Format = text | csv
type Mailboxes = List<cli.FileOrDash> where it.size > 0

Options is cli.Cli {
  mailboxes as "MBOX", format as "--format", lists as "--list-address ADDRESS"
}

fn read_ignored(file: cli.File?) -> List<Text> {
  if file is some(named) { prose.paragraphs(io.read_text(named.path())) } else { [] }
}

fn read_questions(file: cli.File?) -> Questions {
  if file is some(named) { Questions.parse(io.read_text(named.path())) } else { Questions.empty() }
}

fn read_mailbox(file: cli.FileOrDash, settings: Settings) -> List<Response> {
  reader = io.reader_or_stdin(file.path())
  mailbox.split(reader.read_all()).map(message => reading.copy_of(message, file.text(), settings))
}

fn log_summary(responses: [Response]) {
  messages = responses.sum(response => response.sources.size)
  duplicates = messages - responses.size
  flagged = responses.count(response => not response.warnings.is_empty())
  Log.line("mailsort: {messages} read, {duplicates} merged as duplicates, {flagged} with warnings")
}

fn main() -> u8 {
  options = cli.read<Options>("mailsort") catch e { return cli.report(e) }
  ignored = read_ignored(options.ignore) catch e { return io.report(2, "mailsort: {e}") }
  asked = read_questions(options.questions) catch e {
    return match e {
      io.Error(reason) => io.report(2, "mailsort: {reason}")
      questions.Problem(:no_question) => io.report(2, "mailsort: the --questions file is empty")
      questions.Problem(:repeats(later, earlier)) =>
        io.report(2, "mailsort: question {later} repeats question {earlier}")
    }
  }

  settings = Settings {
    ignored,
    lists: options.lists,
    questions: asked,
    has_sign_offs: options.sign_offs,
  }

  var copies = List<Response>()
  for file in options.mailboxes {
    copies += read_mailbox(file, settings) catch e {
      return match e {
        io.Error(reason) => io.report(2, "mailsort: {reason}")
        mailbox.NotMbox(_) => io.report(2, "mailsort: {file} doesn't begin with an mbox message")
      }
    }
  }

  responses = inbox.collect(copies)
  grouping =
    Grouping.of(responses, options.min_senders, has_questions: not asked.wordings.is_empty())
  turnouts = turnout.count(asked.wordings, responses)
  output = match options.format {
    :text => report.render(grouping, turnouts)
    :csv => sheet.render(grouping, turnouts)
  }

  io.with_stdout(print => print(output)) catch e {
    return io.report(3, "mailsort: the table is incomplete: {e}")
  }

  log_summary(responses)
  0
}
