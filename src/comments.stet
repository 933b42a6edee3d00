// The comments in parentheses that a report's field or a subscriber's line may have.

// Puts a space in place of each comment. Comments nest, and don't begin in a quoted string. In
// both, a backslash escapes a character.
pub fn without_comments(value: Str) -> Text {
  var kept = "", depth = 0, is_in_quotes = false, is_escaped = false
  for c in value.chars {
    was_in_comment = depth > 0
    match c {
      _ if is_escaped => is_escaped = false
      '\\' if depth > 0 or is_in_quotes => is_escaped = true
      '"' if depth == 0 => is_in_quotes = not is_in_quotes
      '(' if not is_in_quotes => depth += 1
      ')' if depth > 0 => depth -= 1
      else => {}
    }

    if not was_in_comment {
      kept.push_char(if depth > 0 { ' ' } else { c })
    }
  }

  kept
}
