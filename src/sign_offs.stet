// Finds sign-offs. Each is a closing, such as "Kind regards", with the name and any address after
// it. Those come in every form, so a sign-off only ends where prose or something else begins.
import ./prose { Paragraph }
import ./questions { Cut }

const closings: List<Text> = [
  "Yours sincerely", "Yours faithfully", "Yours truly", "Kind regards", "Best regards",
  "Best wishes", "Regards", "Sincerely",
]

const postscripts: List<Text> = ["PS", "P.S", "P. S", "PPS", "P.P.S", "P. P. S", "Postscript"]
const punctuation = ascii_set(".,:-")

// How many lower-case words make prose. Names and addresses have a few, such as "of" and "and".
const min_prose_words = 10
const min_sentence_words = 3  // if it ends as a sentence does

// Returns the rest of the text, if it begins with the phrase in any case.
fn after(text: [u8], phrase: [u8]) -> [u8]? {
  if text.first_items(phrase.size).equals_no_case_ascii(phrase) {
    text[phrase.size..]
  } else {
    none
  }
}

// Returns what follows the closing and any comma, if the text begins with one.
fn after_closing(text: [u8]) -> [u8]? {
  for closing in closings {
    tail = after(text, closing) else continue
    name = tail.strip_prefix(",") else tail
    if name is [] | [' ', ..] { return name }
  }

  none
}

fn has_closing(paragraph: Paragraph) -> Bool {
  not paragraph.is_quoted and after_closing(paragraph.text) is not none
}

fn is_postscript(paragraph: Paragraph) -> Bool {
  postscripts.any(mark => {
    tail = after(paragraph.text, mark) else return false
    tail[tail.skip(0, punctuation)..] is [] | [' ', ..]
  })
}

fn is_prose(text: [u8]) -> Bool {
  if text.words().first() == "Dear" { return true }
  lower_case = (after_closing(text) else text).words().list().count(word => word[0] is 'a'..='z')
  is_sentence = text is [.., '.' | '!' | '?']
  lower_case >= if is_sentence { min_sentence_words } else { min_prose_words }
}

// Only the words before any question or label are judged, since a sign-off can't have the rest.
fn opens_with_prose(paragraph: Cut) -> Bool {
  paragraph.opening is some(words) and is_prose(words.text)
}

// Whether there's a paragraph here that a sign-off may run on into, from the one before.
fn runs_on(paragraphs: [Cut], restarts: [Size], at: Size) -> Bool {
  claim if 0 < at < paragraphs.size {
    spec has_question = paragraphs[at - 1].last_question is not none
    result == not (has_question or paragraphs[at].whole.is_quoted or restarts.has(at))
  }

  paragraphs.get(at) is some(paragraph)
    and not paragraph.whole.is_quoted
    and not restarts.has(at)
    and paragraphs.get(at - 1) is some(before)
    and before.last_question is none
}

// A postscript can only be taken for the name below a closing that stands alone.
spec fn may_follow(paragraphs: [Cut], restarts: [Size], at: Size) -> Bool {
  runs_on(paragraphs, restarts, at)
    and (not is_postscript(paragraphs[at].whole)
      or after_closing(paragraphs[at - 1].whole.text) is some([]))
}

// Returns the positions of the paragraphs whose openings are a copy's sign-offs. Takes all of its
// paragraphs, even the ignored ones, and those at which it starts over in HTML.
pub fn find(paragraphs: [Cut], restarts: [Size]) -> Set<Size> {
  // Nobody's prose is taken for a sign-off.
  claim every at, paragraph in paragraphs {
    if result.has(at) { not opens_with_prose(paragraph) }
  }

  // Every other closing starts a sign-off, which takes in any name and address that follow.
  claim every at, paragraph in paragraphs {
    if has_closing(paragraph.whole)
        or (at > 0 and result.has(at - 1) and may_follow(paragraphs, restarts, at)) {
      result.has(at) or opens_with_prose(paragraph)
    }
  }

  // Nothing else is signed.
  claim every at in result {
    paragraphs.get(at) is some(paragraph)
      and not paragraph.whole.is_quoted
      and (has_closing(paragraph.whole)
        or (at > 0 and result.has(at - 1) and may_follow(paragraphs, restarts, at)))
  }

  claim every at in result {
    any start, paragraph in paragraphs { start <= at and has_closing(paragraph.whole) }
  }

  var signed = Set<Size>()
  for at, paragraph in paragraphs {
    if not has_closing(paragraph.whole) {
      if at == 0 or not signed.has(at - 1) or not runs_on(paragraphs, restarts, at) { continue }

      // The name is below a closing that stands alone, even if it's "P.S. Jones".
      is_name = after_closing(paragraphs[at - 1].whole.text) is some([])
      if is_postscript(paragraph.whole) and not is_name { continue }
    }

    if not opens_with_prose(paragraph) { signed.add(at) }
  }

  signed
}
