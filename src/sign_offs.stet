// Finds sign-offs. Each is a closing, such as "Kind regards", with the name and any address after
// it. Those come in every form, so a sign-off only ends where something else clearly begins.
import ./letter { min_letter_words }
import ./prose { Paragraph }
import ./questions { Questions }
import ./response { Response }

const closings: List<Text> = [
  "Yours sincerely", "Yours faithfully", "Yours truly", "Kind regards", "Best regards",
  "Best wishes", "Regards", "Sincerely",
]

const postscripts: List<Text> = ["PS", "P.S", "P. S", "PPS", "P.P.S", "P. P. S", "Postscript"]
const punctuation = ascii_set(".,:-")

// Returns the rest of the text, if it begins with the phrase in any case.
fn after(text: [u8], phrase: [u8]) -> [u8]? {
  if text.first_items(phrase.size).equals_no_case_ascii(phrase) {
    text[phrase.size..]
  } else {
    none
  }
}

// Returns what follows the closing and any comma, if the paragraph begins with one.
fn after_closing(paragraph: Paragraph) -> [u8]? {
  if paragraph.is_quoted { return none }
  for closing in closings {
    tail = after(paragraph.text, closing) else continue
    name = tail.strip_prefix(",") else tail
    if name is [] | [' ', ..] { return name }
  }

  none
}

fn has_closing(paragraph: Paragraph) -> Bool { after_closing(paragraph) is not none }

fn is_postscript(paragraph: Paragraph) -> Bool {
  postscripts.any(mark => {
    tail = after(paragraph.text, mark) else return false
    tail[tail.skip(0, punctuation)..] is [] | [' ', ..]
  })
}

fn lead_in(paragraph: Paragraph, asked: Questions?) -> Text? { (try asked).lead_in(paragraph) }

// Whether there's a paragraph here that a sign-off may run on into, from the one before.
fn runs_on(sent: Response, at: Size, asked: Questions?) -> Bool {
  sent.paragraphs.get(at) is some(paragraph)
    and not paragraph.is_quoted
    and not sent.restarts.has(at)
    and sent.paragraphs.get(at - 1) is some(before)
    and lead_in(before, asked) is none
}

// Returns where the paragraphs that belong to this closing end.
fn end_of(sent: Response, start: Size, asked: Questions?) -> Size {
  // The name is below a closing that stands alone, even if it's "P.S. Jones".
  is_alone = after_closing(sent.paragraphs[start]) is some([])
  name_end = start + if is_alone and runs_on(sent, start + 1, asked) { 2 } else { 1 }
  var end = name_end, word_count = 0
  while runs_on(sent, end, asked) and not is_postscript(sent.paragraphs[end]) {
    // Text that has a closing of its own may be a letter, below a cover note.
    if has_closing(sent.paragraphs[end]) {
      return if word_count >= min_letter_words { name_end } else { end }
    }

    word_count += sent.paragraphs[end].text.words().count()
    end += 1
  }

  end
}

// Returns the positions of the paragraphs that hold a copy's sign-offs. If one has a question or a
// label, only the words before that are signed. Takes the copy as it was decoded.
pub fn find(sent: Response, asked: Questions? = none) -> Set<Size> {
  var signed = Set<Size>()
  for start, paragraph in sent.paragraphs {
    if not has_closing(paragraph) { continue }
    for at in start..end_of(sent, start, asked) { signed.add(at) }
  }

  signed
}

// Returns the words of each signed paragraph that isn't ignored.
pub fn texts(
  paragraphs: [Paragraph],
  signed: Set<Size>,
  ignored: [Text],
  asked: Questions?,
) -> List<Text> {
  var found = List<Text>()
  for at, paragraph in paragraphs {
    if not signed.has(at) or ignored.has(paragraph.text) { continue }
    text = lead_in(paragraph, asked) else paragraph.text
    if not text.is_empty() { found.push(text) }
  }

  found
}

// Returns the paragraphs that are neither signed nor ignored. With questions, `Questions.sort`
// does.
pub fn rest(paragraphs: [Paragraph], signed: Set<Size>, ignored: [Text]) -> List<Paragraph> {
  var found = List<Paragraph>()
  for at, paragraph in paragraphs {
    if not signed.has(at) and not ignored.has(paragraph.text) { found.push(paragraph) }
  }

  found
}
