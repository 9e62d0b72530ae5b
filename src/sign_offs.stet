// Finds sign-offs. Each is a closing, such as "Kind regards", with the name and any address after
// it. Those come in every form, so a sign-off only ends where prose or something else begins.
import ./prose { Paragraph }
import ./questions { Questions }
import ./response { Response }

const closings: List<Text> = [
  "Yours sincerely", "Yours faithfully", "Yours truly", "Kind regards", "Best regards",
  "Best wishes", "Regards", "Sincerely",
]

const postscripts: List<Text> = ["PS", "P.S", "P. S", "PPS", "P.P.S", "P. P. S", "Postscript"]
const punctuation = ascii_set(".,:-")

// How many lower-case words make prose. Names and addresses have a few, such as "of" and "and".
const min_prose_words = 10
const min_sentence_words = 3  // if it ends as a sentence does

// Returns the rest of the text, if it begins with the phrase in any case.
fn after(text: [u8], phrase: [u8]) -> [u8]? {
  if text.first_items(phrase.size).equals_no_case_ascii(phrase) {
    text[phrase.size..]
  } else {
    none
  }
}

// Returns what follows the closing and any comma, if the text begins with one.
fn after_closing(text: [u8]) -> [u8]? {
  for closing in closings {
    tail = after(text, closing) else continue
    name = tail.strip_prefix(",") else tail
    if name is [] | [' ', ..] { return name }
  }

  none
}

fn has_closing(paragraph: Paragraph) -> Bool {
  not paragraph.is_quoted and after_closing(paragraph.text) is not none
}

fn is_postscript(paragraph: Paragraph) -> Bool {
  postscripts.any(mark => {
    tail = after(paragraph.text, mark) else return false
    tail[tail.skip(0, punctuation)..] is [] | [' ', ..]
  })
}

fn is_prose(text: [u8]) -> Bool {
  if text.words().first() == "Dear" { return true }
  lower_case = (after_closing(text) else text).words().list().count(word => word[0] is 'a'..='z')
  is_sentence = text is [.., '.' | '!' | '?']
  lower_case >= if is_sentence { min_sentence_words } else { min_prose_words }
}

fn lead_in(paragraph: Paragraph, asked: Questions?) -> Text? { (try asked).lead_in(paragraph) }

// Returns the words that a sign-off may have, which are those before any question or label.
fn opening(paragraph: Paragraph, asked: Questions?) -> Text {
  lead_in(paragraph, asked) else paragraph.text
}

// Whether there's a paragraph here that a sign-off may run on into, from the one before.
fn runs_on(sent: Response, at: Size, asked: Questions?) -> Bool {
  claim if 0 < at < sent.paragraphs.size {
    spec has_question = asked is some(known) and known.lead_in(sent.paragraphs[at - 1]) is not none
    result == not (has_question or sent.paragraphs[at].is_quoted or sent.restarts.has(at))
  }

  sent.paragraphs.get(at) is some(paragraph)
    and not paragraph.is_quoted
    and not sent.restarts.has(at)
    and sent.paragraphs.get(at - 1) is some(before)
    and lead_in(before, asked) is none
}

// A postscript can only be taken for the name below a closing that stands alone.
spec fn may_follow(sent: Response, at: Size, asked: Questions?) -> Bool {
  runs_on(sent, at, asked)
    and (not is_postscript(sent.paragraphs[at])
      or after_closing(sent.paragraphs[at - 1].text) is some([]))
}

// Returns the positions of the paragraphs that hold a copy's sign-offs. If one has a question or a
// label, only the words before that are signed. Takes the copy as it was decoded.
pub fn find(sent: Response, asked: Questions? = none) -> Set<Size> {
  // Nobody's prose is taken for a sign-off.
  claim every at, paragraph in sent.paragraphs {
    if result.has(at) { not is_prose(opening(paragraph, asked)) }
  }

  // Every other closing starts a sign-off, which takes in any name and address that follow.
  claim every at, paragraph in sent.paragraphs {
    if has_closing(paragraph) or (at > 0 and result.has(at - 1) and may_follow(sent, at, asked)) {
      result.has(at) or is_prose(opening(paragraph, asked))
    }
  }

  // Nothing else is signed.
  claim every at in result {
    sent.paragraphs.get(at) is some(paragraph)
      and not paragraph.is_quoted
      and (has_closing(paragraph)
        or (at > 0 and result.has(at - 1) and may_follow(sent, at, asked)))
  }

  claim every at in result {
    any start, paragraph in sent.paragraphs { start <= at and has_closing(paragraph) }
  }

  var signed = Set<Size>()
  for at, paragraph in sent.paragraphs {
    if not has_closing(paragraph) {
      if at == 0 or not signed.has(at - 1) or not runs_on(sent, at, asked) { continue }

      // The name is below a closing that stands alone, even if it's "P.S. Jones".
      is_name = after_closing(sent.paragraphs[at - 1].text) is some([])
      if is_postscript(paragraph) and not is_name { continue }
    }

    if not is_prose(opening(paragraph, asked)) { signed.add(at) }
  }

  signed
}

// Returns the words of each signed paragraph that isn't ignored.
pub fn texts(
  paragraphs: [Paragraph],
  signed: Set<Size>,
  ignored: [Text],
  asked: Questions?,
) -> List<Text> {
  claim every at, paragraph in paragraphs {
    if signed.has(at) and not ignored.has(paragraph.text) {
      spec words = opening(paragraph, asked)
      words.is_empty() or result.has(words)
    }
  }

  claim every text in result {
    any at, paragraph in paragraphs { signed.has(at) and text == opening(paragraph, asked) }
  }

  var found = List<Text>()
  for at, paragraph in paragraphs {
    if not signed.has(at) or ignored.has(paragraph.text) { continue }
    text = opening(paragraph, asked)
    if not text.is_empty() { found.push(text) }
  }

  found
}

// Returns the paragraphs that are neither signed nor ignored. With questions, `Questions.sort`
// does.
pub fn rest(paragraphs: [Paragraph], signed: Set<Size>, ignored: [Text]) -> List<Paragraph> {
  claim result
    == range_list(0, paragraphs.size)
      .filter(at => not signed.has(at) and not ignored.has(paragraphs[at].text))
      .map(at => paragraphs[at])

  var found = List<Paragraph>()
  for at, paragraph in paragraphs {
    if not signed.has(at) and not ignored.has(paragraph.text) { found.push(paragraph) }
  }

  found
}
