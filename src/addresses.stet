// Gives an address one spelling, whether it comes from a report or from a subscriber's line.
import extra/mime

const around_an_address = ascii_set(" \t<>:\"")

// mime would take all but the last for a person's name. A route, as in <@relay:ann@x>, isn't one.
pub fn names_several_addresses(written: Str) -> Bool {
  words = written.split_in(around_an_address).filter(word => word.has('@') and word[0] != '@')
  words.any(word => not word.equals_no_case_ascii(words[0]))
}

// Returns the spelling by which the states know this address.
pub fn parse(written: Str) -> Text? {
  if names_several_addresses(written) { return none }
  mailboxes = mime.parse_mailboxes_strict(written) catch _ { return none }
  [mailbox] = mailboxes else return none
  (user, some(domain)) = mailbox.address.cut_last('@') else return none
  if user.is_empty() or domain.is_empty() or domain.has(' ') { return none }
  if mailbox.address.chars.any(c => c.is_unsafe_to_print() or c == '\t') { return none }
  mailbox.address.lower_ascii()
}
