// Finds sign-offs. Each is a closing, such as "Kind regards", with the name and any address after
// it. Those come in every form, so a sign-off only ends where something else clearly begins.
import ./prose { Paragraph }
import ./response { Response }

const closings: List<Text> = [
  "Yours sincerely", "Yours faithfully", "Yours truly", "Kind regards", "Best regards",
  "Best wishes", "Regards", "Sincerely",
]

// Returns the rest of the text, if it begins with the phrase in any case.
fn after(text: [u8], phrase: [u8]) -> [u8]? {
  if text.first_items(phrase.size).equals_no_case_ascii(phrase) {
    text[phrase.size..]
  } else {
    none
  }
}

// Returns what follows the closing and any comma, if the paragraph begins with one.
fn after_closing(paragraph: Paragraph) -> [u8]? {
  if paragraph.is_quoted { return none }
  for closing in closings {
    rest = after(paragraph.text, closing) else continue
    name = rest.strip_prefix(",") else rest
    if name is [] | [' ', ..] { return name }
  }

  none
}

fn has_closing(paragraph: Paragraph) -> Bool { after_closing(paragraph) is not none }

// Whether there's a paragraph here that a sign-off may run on into, from the one before.
fn runs_on(sent: Response, at: Size) -> Bool {
  sent.paragraphs.get(at) is some(paragraph)
    and not paragraph.is_quoted
    and not sent.restarts.has(at)
}

// Returns where the paragraphs that belong to this closing end.
fn end_of(sent: Response, start: Size) -> Size {
  var end = start + 1
  while runs_on(sent, end) and not has_closing(sent.paragraphs[end]) { end += 1 }
  end
}

// Returns the positions of the paragraphs that hold a copy's sign-offs. Takes it as it was decoded.
pub fn find(sent: Response) -> Set<Size> {
  var signed = Set<Size>()
  for start, paragraph in sent.paragraphs {
    if not has_closing(paragraph) { continue }
    for at in start..end_of(sent, start) { signed.add(at) }
  }

  signed
}
