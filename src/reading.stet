// Reads one copy of a message, as the command line asks.
import ./byline { ListAddress }
import ./mailbox
import ./prose { Paragraph }
import ./questions { Questions }
import ./response { Response }
import ./sign_offs

pub data Settings {
  ignored: List<Text>,  // paragraphs to leave out everywhere
  lists: List<ListAddress>,
  questions: Questions?,
  has_sign_offs: Bool,
}

fn splitting_warnings(message: mailbox.Message, file_name: Str) -> List<Text> {
  message.doubtful_lines.map(number => "Another message may start at {file_name}:{number}")
}

pub fn copy_of(message: mailbox.Message, file_name: Str, settings: Settings) -> Response {
  // Only whole paragraphs that are word for word in the list are left out.
  spec decoded = Response.decode(message.bytes, "{file_name}:{message.line_number}", settings.lists)
  spec whole = Response {
    ..decoded,
    paragraphs: decoded.paragraphs.filter(paragraph => not settings.ignored.has(paragraph.text)),
    warnings: decoded.warnings + splitting_warnings(message, file_name),
  }

  spec places = if settings.has_sign_offs {
    sign_offs.find(decoded, settings.questions)
  } else {
    Set<Size>()
  }

  spec sign_off = sign_offs.texts(decoded.paragraphs, places, settings.ignored, settings.questions)
  claim match settings.questions {
    none if places.is_empty() => result == whole
    none => result == Response {
      ..whole,
      paragraphs: sign_offs.rest(decoded.paragraphs, places, settings.ignored),
      sign_off,
      original: whole.paragraphs,
    }
    some(known) => result == Response {
      ..whole,
      paragraphs: prose.by_question(
        known.sort(decoded.paragraphs, settings.ignored, decoded.restarts, places).paragraphs
      ),
      sign_off,
      warnings: whole.warnings
        + known.sort(decoded.paragraphs, settings.ignored, decoded.restarts, places).warnings,
      original: whole.paragraphs,
    }
  }

  // The questions and the sign-off have no bearing on who sent it, or on which message it is.
  claim result.sender == whole.sender and result.fingerprint() == whole.fingerprint()

  var response = Response.decode(message.bytes, "{file_name}:{message.line_number}", settings.lists)
  response.warnings += splitting_warnings(message, file_name)
  signed = if settings.has_sign_offs {
    sign_offs.find(response, settings.questions)
  } else {
    Set<Size>()
  }

  response.sign_off =
    sign_offs.texts(response.paragraphs, signed, settings.ignored, settings.questions)
  var own: List<Paragraph>? = none
  if settings.questions is some(known) {
    answers = known.sort(response.paragraphs, settings.ignored, response.restarts, signed)
    response.warnings += answers.warnings

    // From here on, nothing can depend on the order in which the questions were answered.
    own = prose.by_question(answers.paragraphs)
  } else if not signed.is_empty() {
    own = sign_offs.rest(response.paragraphs, signed, settings.ignored)
  }

  response.paragraphs.retain(paragraph => not settings.ignored.has(paragraph.text))
  if take own is some(paragraphs) {
    response.original = replace(edit response.paragraphs, paragraphs)
  }

  response
}
