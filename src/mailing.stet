// Decides who gets the next post.
import ./ladder { State, Window }
import ./roster { Roster }
import ./subscribers { Subscriber }
import ./wait { Wait }

pub data Hold { address: Text, state: State, wait: Wait }

// Both lists are in the subscribers' order.
pub data Plan { due: List<Subscriber>, held: List<Hold> }

// Returns none if the address is due.
fn hold_on(address: Text, roster: Roster, at: Moment, window: Window) -> Hold? {
  history = try roster.recipients.get(address)
  wait = try Wait.of(history, window)
  if wait.is_over(at) { none } else { Hold { address, state: history.state(), wait } }
}

pub fn plan(subscribers: [Subscriber], roster: Roster, at: Moment, window: Window) -> Plan {
  Plan {
    due: subscribers.filter(subscriber => hold_on(subscriber.address, roster, at, window) is none),
    held: subscribers.filter_map(subscriber => hold_on(subscriber.address, roster, at, window)),
  }
}
