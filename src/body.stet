// Decodes the text of a message, whatever its MIME structure, transfer encoding and charset.
import html
import unicode
import extra/mime
import html/appearance

// Another of the `texts` begins wherever a section starts over in HTML, after its plain version.
// `warnings` tell the analyst what they may lack.
pub data Body { texts: List<Text>, warnings: List<Text> }

// Returns the white space that an element's tags stand for.
table spacing(element: Str) -> Str {
  "p" or "blockquote" or "ul" or "ol" or "table" or "pre" or "hr" => "\n\n"
  "h1" or "h2" or "h3" or "h4" or "h5" or "h6" => "\n\n"
  "br"                                         => "\n"
  "a" or "b" or "i" or "u" or "em" or "strong" or "span" or "font" or "sub" or "sup" or "wbr" => ""
  else                                         => " "
}

fn html_to_text(source: Str) -> Text {
  var text = "", is_code = false
  for token in html.tokenizer(source) {
    match token {
      :start(tag) => {
        is_code = tag.name is "style" | "script"
        text.add(spacing(tag.name))
      }
      :end(name) => {
        is_code = false
        text.add(if name == "div" { "\n" } else { spacing(name) })
      }
      :text(run) => if not is_code { text.add(run.replace("\n", " ")) }
      :comment(_) => {}
    }
  }

  text
}

fn strikes_out(source: Str) -> Bool {
  html.tokenizer(source).any(token => {
    :start(tag) = token else return false
    tag.name is "s" | "strike" | "del"
      or appearance.read_style(tag.get("style") else "", none).is_struck
  })
}

fn has_parameter(part: mime.Part, name: Str, value: Str) -> Bool {
  part.headers.param_lossy("content-type", name) is some(given)
    and given.equals_no_case_ascii(value)
}

// Joins each line that ends in a space to the next, and deletes that space (RFC 3676). A line never
// runs into the "-- " above a signature, or into a line with another number of quote marks.
fn unflowed(flowed: Str) -> Text {
  var text = "", open_depth: Size? = none
  for line in flowed.lines() {
    depth = line.bytes.skip(0, ">")
    content = line[depth..].trim_prefix(" ")
    is_signature_mark = content == "-- "
    if open_depth != depth or is_signature_mark { text.add("\n{line[..line.size - content.size]}") }

    is_open = content.ends_with(" ") and not is_signature_mark
    text.add(if is_open { content.trim_suffix(" ") } else { content })
    open_depth = if is_open { depth } else { none }
  }

  text
}

fn plain_text(part: mime.Part, take decoded: Text) -> Text {
  if part.headers.content_type() == "text/html" { return html_to_text(decoded) }

  // With these parameters, a line may be wrapped in the middle of a word (RFC 3676).
  if has_parameter(part, "format", "flowed") and has_parameter(part, "delsp", "yes") {
    return unflowed(decoded)
  }

  decoded
}

fn Body.add(edit self, part: mime.Part) {
  decoded = part.text_strict() catch problem {
    @warnings.push_unique("The text may be garbled: {problem}")
    part.text_lossy()
  }

  if part.headers.content_type() == "text/html" and strikes_out(decoded) {
    @warnings.push_unique("Some of its words are struck out")
  }

  @texts[@texts.size - 1].add("{plain_text(part, decoded)}\n\n")
}

fn text_of(parts: [mime.Part]) -> Text {
  unicode.nfc(parts.map(part => plain_text(part, part.text_lossy())).join(" "))
}

// Whether a section's plain version fails to stand for its HTML, as "View this as HTML." does.
fn falls_short(plain: Str, rich: Str) -> Bool {
  known = Set.of(unicode.words(plain))
  words = unicode.words(rich)
  known.is_empty() or 2 * words.count(word => not known.has(word)) > words.size
}

// A part to read, and the offset in the message at which to read it.
type Placed { offset: Size, part: mime.Part, starts_over: Bool = false }

// Returns the HTML of each section whose plain version falls short, to read at the section's end.
fn supplements(section: mime.Part) -> List<Placed> {
  if not section.is_multipart { return [] }
  if section.headers.content_type() == "multipart/alternative" {
    plain = section.body_parts("text/plain")
    plain_starts = Set.of(plain.map(part => part.start))
    rich = section.body_parts("text/html").filter(part => not plain_starts.has(part.start))
    plain_version = text_of(plain)
    if falls_short(plain_version, text_of(rich)) {
      return List.filled_by(rich.size, at => Placed {
        offset: section.end,
        part: rich[at],
        starts_over: at == 0 and not unicode.trim(plain_version).is_empty(),
      })
    }
  }

  section.parts.flat_map(inner => supplements(inner))
}

pub fn Body.of(message: mime.Part) -> Body {
  var body = Body { texts: [""], warnings: [] }
  plain = message.body_parts("text/plain").map(part => Placed { offset: part.start, part })
  for placed in (plain + supplements(message)).sorted_by(placed => placed.offset) {
    if placed.starts_over { body.texts.push("") }
    body.add(placed.part)
  }

  for part in message.attachments() {
    content_type = part.headers.content_type()

    // A multipart whose boundary is missing is listed as an attachment, but it holds the text.
    if content_type.starts_with("multipart/") {
      body.add(part)
    } else {
      body.warnings.push("See the attachment: {part.headers.file_name() else content_type}")
    }
  }

  body
}
