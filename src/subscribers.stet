// Reads the file of subscribers.
import unicode
import ./addresses
import ./comments { unclosed_before, without_comments }

// `address` is spelled as in the states. `line` is as it was written, in whatever encoding.
pub data Subscriber { address: Text, line: List<u8> }

pub data BadLine { number: Int }

const byte_order_mark = "\u{feff}"
const separators = ascii_set("\"(),:;<>@")

fn is_user(user: Str) -> Bool {
  (user.starts_with("\"") and user.ends_with("\""))
    or (user.find_in(separators) is none and not user.chars.any(c => c.is_space()))
}

fn is_domain(domain: Str) -> Bool {
  (domain.starts_with("[") and domain.ends_with("]")) or domain.chars.all(c => {
    c is 'a'..='z' | 'A'..='Z' | '0'..='9' | '-' | '.' | '_' or (Int(c) > 127 and not c.is_space())
  })
}

// A curly quote or an invisible character, which an address picks up by being pasted.
fn is_stray(c: Char) -> Bool {
  c is '\u{2018}'..='\u{201f}' or (Int(c) > 127 and unicode.category(c) == :format)
}

// A report's reader makes the best of what it gets, and takes all of `Gus gus@x` for an address.
// The states wouldn't know that one, so it would be due even if gus@x is quarantined.
fn is_only_an_address(spelling: Str) -> Bool {
  (user, some(domain)) = spelling.cut_last('@') else return false
  is_user(user)
    and is_domain(domain)
    and not domain.ends_with(".")
    and not spelling.chars.any(c => c == '\u{fffd}' or is_stray(c))
}

// `written` is a line without its comments.
fn address_in(written: Str) -> Text? {
  if addresses.names_several_addresses(written) { return none }
  spelling = match written.trim().strip_suffix(">") {
    some(named) => (try named.cut_last('<').1).trim()
    none => written.trim()
  }

  if is_only_an_address(spelling) { addresses.parse(spelling) } else { none }
}

// Reads "ann@example.com" or "Ann Lee <ann@example.com>". An unclosed parenthesis begins a comment
// if an address comes before it. Otherwise it's part of the name, which runs to the last "<".
pub fn address_on(line: Str) -> Text? {
  if address_in(without_comments(line)) is some(address) { return address }
  name_size = try line.find_last('<')
  address_in(without_comments(line, lone: unclosed_before(line, name_size)))
}

// Also takes an address as `list` prints it, however odd the spelling that its reports gave.
pub fn address_named(name: Str) -> Text { address_on(name) else name.lower_ascii() }

// Returns the subscribers in the file's order, each with the first line that has their address.
pub fn parse(file: [u8]) -> List<Subscriber> {
  var subscribers = List<Subscriber>(), seen = Set<Text>(), number = 0
  for untrimmed in file.split('\n') {
    number += 1
    line = (untrimmed.strip_prefix(byte_order_mark) else untrimmed).trim()
    if line.is_empty() or line.starts_with("#") { continue }
    address = address_on(line.utf8_lossy()) else fail BadLine { number }
    if seen.has(address) { continue }
    seen.add(address)
    subscribers.push(Subscriber { address, line })
  }

  subscribers
}
