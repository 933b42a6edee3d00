// Every recipient that a report has ever named.
import ./history { Change, Event, History }
import ./ladder { Window }

pub type Roster { recipients: Map<Text, History> = Map() }

pub fn Roster.new() -> Roster { Roster {} }

// Returns who changed, in order of address.
pub fn Roster.record(
  edit self,
  events: Map<Text, List<Event>>,
  window: Window,
) -> List<(Text, Change)> {
  var changes = List<(Text, Change)>()
  for address, own_events in events {
    edit recipient = @recipients.get_or_insert(address, History.new())
    if recipient.record(own_events, window) is some(change) { changes.push((address, change)) }
  }

  changes.sort_by(((address, _)) => address[..])
  changes
}
