// Finds where a report ends, and the text of its status part.
import extra/mime
import ./status_fields

pub data Outline {
  // The mailbox's whole entry, and the report by itself if that ends sooner.
  whole: mime.Part,
  above: mime.Part?,
  // The first status part's fields. It's empty if that's missing, cut short or can't be decoded.
  status_text: List<u8>,
  // Whether that text is the part's whole body, and nothing from its header.
  is_just_the_body: Bool,
  has_several_parts: Bool,
  may_hide_a_message: Bool,
}

// Attached messages aren't searched, since a report that's returned or forwarded is old news.
pub fn status_parts(part: mime.Part) -> List<mime.Part> {
  if part.headers.content_type() is "message/delivery-status" | "message/global-delivery-status" {
    return [part]
  }

  if part.is_multipart { part.parts.flat_map(inner => status_parts(inner)) } else { [] }
}

pub fn is_report(message: mime.Part) -> Bool {
  not status_parts(message).is_empty()
    or (message.headers.param_lossy("content-type", "report-type") else "").lower_ascii()
      .ends_with("delivery-status")
}

// With no boundary to end it, a report ends at any line that could be a separator.
fn above_a_separator(bytes: [u8]) -> mime.Part? {
  end = try bytes.find_bytes("\nFrom ")
  mime.parse(bytes[..end + 1], mime.Limits {}).0
}

// A separator that the mailbox's reader passed over leaves the next message after this one's end.
fn has_separator_after_parts(message: mime.Part) -> Bool {
  if not message.is_multipart { return false }
  end_of_parts = message.parts.last()?.end else message.body_start
  var is_closed = false
  for line in message.body[end_of_parts - message.body_start..].split('\n') {
    if is_closed and line.starts_with("From ") { return true }
    if line.starts_with("--") and line.trim_end().ends_with("--") { is_closed = true }
  }

  false
}

// A status part's text. `overrun` is the start of it, if mime took that for the part's header.
data StatusText { overrun: List<u8> = [], body: List<u8> = [] }

fn text_of(parts: [mime.Part], bytes: [u8], message: mime.Part, is_cut_short: Bool) -> StatusText? {
  part = try parts.first()

  // A report that's still being written could read differently next time, and so count twice.
  if is_cut_short and part.end == message.end { return none }
  header = bytes[part.start..part.body_start]
  StatusText {
    overrun: status_fields.taken_for_header(header, is_whole_message: not message.is_multipart),
    body: part.decoded_body_strict() catch _ { return none },
  }
}

// `whole` and `flaws` are what mime made of `bytes`. `is_unfinished` is as for `dsn.read`.
pub fn Outline.of(
  bytes: [u8],
  take whole: mime.Part,
  flaws: [mime.RecoverableError],
  is_unfinished: Bool,
) -> Outline {
  above = if whole.parts.is_empty() { above_a_separator(bytes) } else { none }
  message = above else whole
  is_cut_short = if message.is_multipart {
    flaws.has(:missing_final_boundary)
  } else {
    is_unfinished and above is none
  }

  parts = status_parts(message)
  text = text_of(parts, bytes, message, is_cut_short) else StatusText {}
  Outline {
    is_just_the_body: text.overrun.is_empty() and above is none,
    status_text: text.overrun + text.body,
    has_several_parts: parts.size > 1,
    may_hide_a_message: above is not none or has_separator_after_parts(message),
    whole,
    above,
  }
}

pub fn Outline.header(self) -> read mime.Headers {
  if @above is some(report) { report.headers } else { @whole.headers }
}
