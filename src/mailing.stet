// Decides who gets the next post.
import ./ladder { State, Window }
import ./roster { Roster }
import ./subscribers { Subscriber }
import ./wait { Wait, promised_wait }

pub data Hold { address: Text, state: State, wait: Wait }

// Both lists are in the subscribers' order.
pub data Plan { due: List<Subscriber>, held: List<Hold> }

spec fn state_of(address: Text, roster: Roster) -> State {
  roster.recipients.get(address)?.state() else :active
}

spec fn wait_of(address: Text, roster: Roster, window: Window) -> Wait? {
  promised_wait(try roster.recipients.get(address), window)
}

spec fn is_due(address: Text, roster: Roster, at: Moment, window: Window) -> Bool {
  match wait_of(address, roster, window) {
    none => true
    some(:until(end)) => at.micros() >= end.micros()
    some(:endless) => false
  }
}

// Returns none if the address is due.
fn hold_on(address: Text, roster: Roster, at: Moment, window: Window) -> Hold? {
  claim (result is none) == is_due(address, roster, at, window)
  claim if result is some(hold) {
    hold.address == address
      and hold.state == state_of(address, roster)
      and wait_of(address, roster, window) == hold.wait
  }

  history = try roster.recipients.get(address)
  wait = try Wait.of(history, window)
  if wait.is_over(at) { none } else { Hold { address, state: history.state(), wait } }
}

pub fn plan(subscribers: [Subscriber], roster: Roster, at: Moment, window: Window) -> Plan {
  claim result.due == subscribers.filter(one => is_due(one.address, roster, at, window))
  claim result.held.map(hold => hold.address)
    == subscribers
      .filter(one => not is_due(one.address, roster, at, window))
      .map(one => one.address)
  claim every hold in result.held {
    hold.state == state_of(hold.address, roster)
      and wait_of(hold.address, roster, window) == hold.wait
  }

  // Everyone is either due or held, and never both.
  claim every one in subscribers {
    result.due.has(one) != result.held.any(hold => hold.address == one.address)
  }

  // A quarantined subscriber is never due, and an active or unknown one always is.
  claim every one in result.due { state_of(one.address, roster) != :quarantined }
  claim every one in subscribers {
    state_of(one.address, roster) != :active or result.due.has(one)
  }

  // Only quarantine keeps anyone waiting for over 160 days after their latest bounce.
  claim every hold in result.held {
    hold.state == :quarantined
      or (roster.recipients.get(hold.address)?.steps.last() is some(step)
        and at < step.event.attempt.at + 160 * 24h)
  }

  Plan {
    due: subscribers.filter(subscriber => hold_on(subscriber.address, roster, at, window) is none),
    held: subscribers.filter_map(subscriber => hold_on(subscriber.address, roster, at, window)),
  }
}
