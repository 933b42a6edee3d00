import unicode
import ./dsn

fn lines_in(file: [u8]) -> Text {
  parse(file).map(subscriber => subscriber.line.utf8_lossy()).join("|")
}

test "an address is bare or has a name, and its case doesn't matter" {
  line = each(
    "gus@x.example",
    "GUS@X.Example",
    "<gus@x.example>",
    "Gus Grey <Gus@x.example>",
    "Gus<gus@x.example>",
    "Gus < gus@x.example >",
    "Grey, Gus <gus@x.example>",
    "\"Grey; Gus <3\" <gus@x.example>",
    "Gus :-) <gus@x.example>",
    "Gus (at work) <gus@x.example>",
    "gus@x.example <gus@x.example>",
    "gus@x.example (Gus Grey)",
    "\"gus\"@x.example",
  )
  expect parse(line) == [Subscriber { address: "gus@x.example", line: copy line.bytes }]
}

test "an unusual address is kept as it is" {
  address = each(
    "o'hara+news@x",
    "zoË@bücher.example",
    "\"gus grey\"@x",
    "\"a@b\"@x",
    "gus@[192.0.2.1]",
    "gus@[ipv6:::1]",
  )
  expect address_on(each(copy address, "Gus <{address}>")) == address
}

test "any other line is an error, which counts the lines that are ignored" {
  line = each(
    "gus",
    "gus@",
    "@x",
    "Gus <>",
    "Gus <gus>",
    "Gus gus@x",
    "\"Gus\" gus@x",
    "Gus\tgus@x",
    "gus@x Gus",
    "gus@x,Gus Grey",
    "Gus,gus@x",
    "gus@x|Gus",
    "gus@x,",
    "gus@x;",
    "gus@x # left",
    "gus@x\u{a0}",
    "\"gus@x\"",
    "'gus@x'",
    "mailto:gus@x",
    "rfc822; gus@x",
    "Gus <gus@x",
    "gus@x>",
    "Gus <gus@x> Grey",
    "gus@x ann@x",
    "gus@x\rann@x",
    "ann@x <gus@x>",
    "Ann <ann@x>, Gus <gus@x>",
    "g\u{1b}us@x",
  )
  expect parse("# readers\nzoe@x\n\n{line}\nnobody\n") fails BadLine { number: 4 }
}

test "blank lines, comments, surrounding spaces, CRs and a byte-order mark are ignored" {
  expect lines_in("\u{feff}# readers\r\n \t\r\n  Ann  Lee <ann@x> \r\n  # bob@x\n\u{feff}cy@x")
    == "Ann  Lee <ann@x>|cy@x"
  expect lines_in(each("", "\n", "\u{feff}")) == ""
}

test "a repeated address keeps its first line" {
  expect lines_in("Bob <BOB@x>\nann@x\nbob@x\nAnn <ann@x>\n") == "Bob <BOB@x>|ann@x"
}

test "a name needn't be UTF-8, but an address does" {
  latin_1: List<u8> = ['Z', 'o', 0xEB]
  line = concat([latin_1, " <zoe@x>"])
  expect parse(line) == [Subscriber { address: "zoe@x", line }]
  expect parse(concat([latin_1, "@x"])) fails BadLine { number: 1 }
}

const pieces: List<Text> = [
  "Gus", "x", "@", "@x", "@x", ".", " ", "\"", "\\", ",", ":", "(", ")", "ë",
]

fn spelled(picks: [u8]) -> Text {
  picks.first_items(5).map(pick => pieces[pick % pieces.size]).join("") + "@x"
}

test "any address in the states can be named as it's listed" (picks: List<u8>) {
  address = addresses.parse(each(spelled(picks), "<{spelled(picks)}>")) else return
  expect address_named(each(copy address, address.upper_ascii())) == address
}

test "a subscriber has the address that a report with the same spelling would give" (
  picks: List<u8>,
) {
  spelling = spelled(picks)
  address = address_on(spelling) else return
  fields = "Final-Recipient: rfc822; {spelling}\nAction: failed\nStatus: 5.1.1\n"
  report = "Date: 1 Jan 1970 00:00 GMT\nContent-Type: message/delivery-status\n\n{fields}"
  expect dsn.read(report, Moment.epoch()).findings.map(found => found.address) == [address]
}

// Every curly quote and invisible character.
fn strays() -> List<Char> {
  bounds = (unicode.category_ranges("Cf") else panic("no such category")) + [0x2018, 0x201f]
  var found = List<Char>()
  for range in bounds.chunks(2) {
    for code in range[0]..=range[1] { found.push(Char.of(u32(code)) else panic("no character")) }
  }

  found
}

test "no stray character in an address makes another subscriber, and a name may have any" {
  (before, after) = each((" ", ""), ("Gus <", ">"), ("Gus :( <", "> (work)"))
  address = "gus@x.example"
  expect parse("{before}{address}.{after}") fails BadLine { number: 1 }
  for stray in strays() {
    for at in 0..=address.size {
      line = "{before}{address[..at]}{stray}{address[at..]}{after}"
      expect parse(line) fails BadLine { number: 1 }
    }

    expect address_on("{stray}Gus{stray}. <{address}> ({stray})") == address
  }
}

const name_pieces: List<Text> = [
  "Gus",
  " ",
  ":(",
  "(",
  "(at work)",
  "(was ann@x)",
  "<3",
  "\"G.\"",
  "Jr.",
  "“",
  "\u{200b}",
  "\\ ",
]

test "whatever a name has, the line is its address's, and is an error if that's bad" (
  picks: List<u8>,
) {
  name = picks.map(pick => name_pieces[pick % name_pieces.size]).join("")
  comment = each("", " (work)", " (work")
  expect address_on("{name} <Gus@x>{comment}") == "gus@x"
  for bad in ["<gus@x.>", "<(gus@x>", "<gus@x(>", "<gus@x> Grey", "ann@x, <gus@x>", "Gus gus@x"] {
    expect address_on("{name} {bad}{comment}") is none
  }
}

test "a parenthesis that's left open after an address still begins a comment" {
  expect address_on(each("gus@x (Gus", "<gus@x> (was <ann@x>", "gus@x (Ann <ann@x>")) == "gus@x"
}

test "quotes don't decide whether a name's parenthesis is closed, but still shield an address's" {
  expect address_on(`"(gus@x" <gus@x>`) == "gus@x"
  expect address_on(`Gus :( <"a(b)"@x>`) == `"a(b)"@x`
  expect address_on(`Gus :( <"a(b"@x>`) == `"a(b"@x`
  expect address_on(each(`Gus :( <"a)b"@x>`, `Gus :( "(ann@x)" <gus@x>`)) is none
}
