// Reads one copy of a message, as the command line asks.
part proofs/reading

import ./byline { ListAddress }
import ./mailbox
import ./prose { Paragraph, Question, no_question }
import ./questions { Cut, Questions }
import ./response { Response }
import ./sign_offs

pub data Settings {
  ignored: List<Text>,  // paragraphs to leave out everywhere
  lists: List<ListAddress>,
  questions: Questions,
  has_sign_offs: Bool,
}

fn Settings.signed_among(self, cuts: [Cut], restarts: [Size]) -> Set<Size> {
  claim if @has_sign_offs { result == sign_offs.find(cuts, restarts) } else { result.is_empty() }

  if @has_sign_offs { sign_offs.find(cuts, restarts) } else { Set() }
}

fn splitting_warnings(message: mailbox.Message, file_name: Str) -> List<Text> {
  message.doubtful_lines.map(number => "Another message may start at {file_name}:{number}")
}

// What's kept of a copy's text.
data Contents {
  as_sent: List<Paragraph> = [],
  own: List<Paragraph> = [],  // without the questions, labels and sign-offs, in the order written
  sign_off: List<Text> = [],
}

// Takes all of a copy's paragraphs, and the positions of those where it starts over or is signed.
fn Contents.of(
  take cuts: List<Cut>,
  restarts: [Size],
  signed: Set<Size>,
  ignored: [Text],
) -> Contents {
  claim are_contents_of(result, old cuts, old cuts.size, restarts, signed, ignored)
  claim result.as_sent
    == (old cuts).map(cut => cut.whole).filter(whole => not ignored.has(whole.text))

  var contents = Contents {}, next_question: Question = no_question
  contents.as_sent.reserve_exact(cuts.size)
  contents.own.reserve_exact(cuts.size)
  for at, cut in take cuts {
    invariant are_contents_of(contents, old cuts, at, restarts, signed, ignored)
    invariant restarts.has(at) or next_question == question_above(old cuts, restarts, at)

    Cut { whole, opening, answers, last_question, .. } = take cut
    question = if restarts.has(at) { no_question } else { next_question }
    next_question = last_question else question

    // This comes last, since an ignored paragraph may still start a question or a sign-off.
    if ignored.has(whole.text) { continue }
    contents.as_sent.push(whole)
    if take opening is some(words) {
      if signed.has(at) {
        contents.sign_off.push(words.text)
      } else {
        contents.own.push(Paragraph { ..words, question })
      }
    }

    contents.own += answers
  }

  contents
}

fn label_warnings(cuts: [Cut]) -> List<Text> {
  claim if (every cut in cuts { cut.stray_labels.is_empty() }) { result.is_empty() }

  Set.of(cuts.flat_map(cut => cut.stray_labels))
    .map(question => "Question {question} may start inside a paragraph")
}

pub fn copy_of(message: mailbox.Message, file_name: Str, settings: Settings) -> Response {
  spec sent = Response.decode(message.bytes, "{file_name}:{message.line_number}", settings.lists)
  spec all = settings.questions.cut_each(sent.paragraphs)
  spec places = settings.signed_among(all, sent.restarts)
  spec kept = Contents.of(all, sent.restarts, places, settings.ignored)
  claim result == Response {
    ..sent,
    paragraphs: prose.by_question(kept.own),
    sign_off: kept.sign_off,
    warnings: sent.warnings + splitting_warnings(message, file_name) + label_warnings(all),
    original: result.original,
  }

  // The questions and the sign-off have no bearing on who sent it, or on which message it is.
  spec whole = Response {
    ..sent,
    paragraphs: sent.paragraphs.filter(paragraph => not settings.ignored.has(paragraph.text)),
  }

  claim result.sender == whole.sender and result.fingerprint() == whole.fingerprint()
  claim result.as_sent() == whole.paragraphs

  // Without questions, each paragraph that's neither signed nor ignored stays as it is.
  claim if settings.questions.wordings.is_empty() {
    result.paragraphs == unsigned(sent.paragraphs, sent.paragraphs.size, places, settings.ignored)
  }

  var response = Response.decode(message.bytes, "{file_name}:{message.line_number}", settings.lists)
  cuts = settings.questions.cut_each(replace(edit response.paragraphs, []))
  signed = settings.signed_among(cuts, response.restarts)
  response.warnings += splitting_warnings(message, file_name) + label_warnings(cuts)
  Contents { as_sent, own, sign_off } =
    Contents.of(cuts, response.restarts, signed, settings.ignored)

  prove as_sent == whole.paragraphs by { prove all.map(cut => cut.whole) == sent.paragraphs }
  prove if settings.questions.wordings.is_empty() {
    own == unsigned(sent.paragraphs, all.size, signed, settings.ignored)
  } by {
    uncut_paragraphs_stay(all, sent.paragraphs, all.size, sent.restarts, signed, settings.ignored)
  }

  // From here on, nothing can depend on the order in which the questions were answered.
  response.paragraphs = prose.by_question(own)
  response.sign_off = sign_off
  if as_sent != response.paragraphs { response.original = as_sent }
  response
}
