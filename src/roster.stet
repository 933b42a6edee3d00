// Every recipient that a report has ever named.
import json { Json }
import ./history { Change, Event, History }
import ./ladder { Window }

// `recipients` has no default, so that some other JSON file isn't taken for an empty roster.
pub type Roster { recipients: Map<Text, History> }

Roster is Json { is_saved = true }

pub fn Roster.new() -> Roster { Roster { recipients: Map() } }

pub fn Roster.decode(saved: [u8]) -> Roster { json.decode_saved<Roster>(saved) }

pub fn Roster.encode(self) -> Text { "{json.encode(self)}\n" }

// Returns who changed, in order of address.
pub fn Roster.record(
  edit self,
  events: Map<Text, List<Event>>,
  window: Window,
) -> List<(Text, Change)> {
  var changes = List<(Text, Change)>()
  for address, own_events in events {
    edit recipient = @recipients.get_or_insert(address, History.new())
    if recipient.record(own_events, window) is some(change) { changes.push((address, change)) }
  }

  changes.sort_by(((address, _)) => address[..])
  changes
}

// A line for each recipient, in order of address: the address, the state and the count.
pub fn Roster.listing(self) -> Text {
  var lines = @recipients.map((address, recipient) => {
    "{address}\t{recipient.state().name}\t{recipient.count}\n"
  })

  lines.sort()
  lines.join("")
}
