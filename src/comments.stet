// The comments in parentheses that a report's field or a subscriber's line may have.

// Comments nest, and don't begin in a quoted string. In both, a backslash escapes a character.
type Scanner {
  heeds_quotes: Bool,
  depth: Size = 0,
  is_in_quotes: Bool = false,
  is_escaped: Bool = false,
}

fn Scanner.pass(edit self, byte: u8) {
  match byte {
    _ if @is_escaped => @is_escaped = false
    '\\' if @depth > 0 or @is_in_quotes => @is_escaped = true
    '"' if @depth == 0 and @heeds_quotes => @is_in_quotes = not @is_in_quotes
    '(' if not @is_in_quotes => @depth += 1
    ')' if @depth > 0 => @depth -= 1
    else => {}
  }
}

// The offsets of the parentheses before `end` that are never closed, in order. Quotes are ignored,
// since what's in quotes depends on the answer: a quote is only text if it's in a comment.
pub fn unclosed_before(value: Str, end: Size) -> List<Size> {
  var scanner = Scanner { heeds_quotes: false }, open = List<Size>()
  for at, byte in value.bytes {
    scanner.pass(byte)
    if scanner.depth > open.size { open.push(at) } else { open.truncate(scanner.depth) }
  }

  open.retain(at => at < end)
  open
}

// Puts a space in place of each comment. One that's never closed runs to the end. `lone` has the
// offsets, in order, of parentheses that begin no comment. Each of those is a space too.
pub fn without_comments(value: Str, lone: [Size] = []) -> Text {
  var scanner = Scanner { heeds_quotes: true }, kept = List<u8>(), lone_passed = 0
  kept.reserve(value.size)
  for at, written in value.bytes {
    is_lone = written == '(' and lone.get(lone_passed) == at
    if is_lone { lone_passed += 1 }
    byte = if is_lone { ' ' } else { written }
    was_in_comment = scanner.depth > 0
    scanner.pass(byte)
    if not was_in_comment {
      kept.push(if scanner.depth > 0 { ' ' } else { byte })
    }
  }

  kept.into_text() else panic("a comment holds only whole characters")
}
