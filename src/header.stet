// Reads the fields of a message's header, but for From and Reply-To, which byline.stet does.
import zone
import extra/mime
import ./prose

// Returns a field's decoded value with single spaces, since mailboxes may fold it differently.
pub fn field_text(headers: mime.Headers, field: Str) -> Text {
  prose.paragraphs(headers.get_text(field) else "").join(" ")
}

pub fn date_of(headers: mime.Headers) -> Text {
  written = field_text(headers, "date")
  parsed = zone.parse_email_date(written) else return written
  moment = parsed.moment() else return written
  "{moment}".replace(".000Z", "Z")
}

pub fn message_id_of(headers: mime.Headers) -> Text? {
  ids = mime.parse_message_ids(try headers.get("message-id"))
  if ids.first_where(id => not id.is_empty()) is some(id) { return id }

  // Some web forms leave out the angle brackets.
  written = field_text(headers, "message-id")
  if written.has('@') and not written.has(' ') { written } else { none }
}
