// Every recipient that a report has named, unless they've been forgotten since. How they're saved,
// and how earlier versions' files are read, is in roster_versions.stet.
part roster_versions

import json { Json }
import ./history {
  Change, Event, History, accounts_for, has_nothing_after, is_just_released, is_update,
}
import ./ladder { Attempt, State, Window }
import ./old_counts { CountedBeforeV5, CountedByOneVersion, Reading, later_time, was_counted }

// `recipients` has no default, so that some other JSON file isn't taken for an empty roster.
// `counted_before_v5` is empty unless an earlier version began these states.
pub type Roster {
  pub readonly recipients: Map<Text, History>,
  counted_before_v5: Map<Text, CountedBeforeV5>,
  // For each address that was ever forgotten, the time of the latest report or release that went
  // with it. The mailboxes may still hold those reports, and they mustn't count again.
  forgotten_up_to: Map<Text, Moment>,
}

pub fn Roster.new() -> Roster {
  claim result.recipients.is_empty(),
    result.counted_before_v5.is_empty(),
    result.forgotten_up_to.is_empty()

  Roster { recipients: Map(), counted_before_v5: Map(), forgotten_up_to: Map() }
}

pub fn Roster.decode(saved: [u8]) -> Roster { json.decode_saved<Roster>(saved) }

pub fn Roster.encode(self) -> Text { "{json.encode(self)}\n" }

spec fn Roster.history_of(self, address: Text) -> History {
  @recipients.get(address) else History.new()
}

spec fn is_counted_before_v5(
  counted: Map<Text, CountedBeforeV5>,
  address: Text,
  reading: Reading,
) -> Bool {
  counted.get(address) is some(known) and known.has(reading)
}

spec fn Roster.is_forgotten(self, address: Text, reading: Reading) -> Bool {
  at = @forgotten_up_to.get(address) else return false
  (today, v1, v2_to_v4) = (reading.event.attempt, reading.before_v5.v1, reading.before_v5.v2_to_v4)
  today.at <= at
    or (v1.at <= at and today.outcome != :delivered and v1.outcome != :delivered)
    or (v2_to_v4.at <= at and today.outcome != :delivered and v2_to_v4.outcome != :delivered)
}

spec fn Roster.passes_over(self, address: Text, reading: Reading) -> Bool {
  is_counted_before_v5(@counted_before_v5, address, reading) or @is_forgotten(address, reading)
}

// The events of those readings that earlier versions haven't counted, and that weren't forgotten.
fn Roster.uncounted(self, address: Text, readings: [Reading]) -> List<Event> {
  claim every reading in readings { @passes_over(address, reading) or result.has(reading.event) }
  claim every event in result {
    any reading in readings {
      reading.event == event and not @passes_over(address, reading)
    }
  }

  readings
    .filter(reading => not (@counted_before_v5.get(address) is some(known) and known.has(reading)))
    .filter(reading => not (@forgotten_up_to.get(address) is some(at) and reading.is_up_to(at)))
    .map(reading => reading.event)
}

// Whether `recorded` and `changes` are what this recipient's own events and no others lead to.
spec fn is_recorded(
  before: Roster,
  address: Text,
  readings: [Reading],
  window: Window,
  recorded: History?,
  changes: [(Text, Change)],
) -> Bool {
  history = before.history_of(address)
  own_events = before.uncounted(address, readings)
  if own_events.is_empty() {
    return recorded == before.recipients.get(address)
      and every entry in changes { entry.0 != address }
  }

  after = recorded else return false
  (every entry in changes {
    entry.0 != address or is_update(history, own_events, window, after, entry.1)
  })
    and (changes.any(entry => entry.0 == address)
      or is_update(history, own_events, window, after, none))
}

// Each recipient gets their own reports and this window, and nobody else changes or is reported.
spec fn is_run(
  before: Roster,
  mail: Map<Text, List<Reading>>,
  window: Window,
  after: Roster,
  changes: [(Text, Change)],
) -> Bool {
  (every address, readings in mail {
    is_recorded(before, address, readings, window, after.recipients.get(address), changes)
  })
    and (every address: Text {
      mail.has(address) or after.recipients.get(address) == before.recipients.get(address)
    })
    and (every entry in changes { mail.has(entry.0) })
    and (every i in 1..changes.size { changes[i - 1].0 < changes[i].0 })
}

// Returns who changed, in order of address.
pub fn Roster.record(
  edit self,
  mail: Map<Text, List<Reading>>,
  window: Window,
) -> List<(Text, Change)> {
  claim is_run(old self, mail, window, self, result)
  claim identical(@counted_before_v5, old @counted_before_v5),
    identical(@forgotten_up_to, old @forgotten_up_to)

  var changes = List<(Text, Change)>()
  for address, readings in mail {
    invariant every other: Text {
      (mail.has(other) and not _rest.has(other))
        or @recipients.get(other) == (old @recipients).get(other)
    }

    invariant every entry in changes { mail.has(entry.0) and not _rest.has(entry.0) }
    invariant every i in 0..changes.size {
      every j in 0..i { changes[i].0 != changes[j].0 }
    }

    invariant every done, its_readings in mail {
      _rest.has(done)
        or is_recorded(old self, done, its_readings, window, @recipients.get(done), changes)
    }

    own_events = @uncounted(address, readings)
    if own_events.is_empty() { continue }  // Only a new report brings back a forgotten address.
    edit recipient = @recipients.get_or_insert(address, History.new())
    if recipient.record(own_events, window) is some(change) { changes.push((address, change)) }
  }

  changes.sort_by(((address, _)) => address[..])
  changes
}

// Why an address can't be released.
pub type Obstacle = unknown | recorded_later(Moment)

pub data NotReleased { obstacles: List<(Text, Obstacle)> }

fn Roster.obstacle(self, address: Text, at: Moment) -> Obstacle? {
  claim (result is none) == @can_release(address, at)

  recipient = @recipients.get(address) else return :unknown
  if recipient.latest() is some(latest) and latest > at { :recorded_later(latest) } else { none }
}

spec fn Roster.can_release(self, address: Text, at: Moment) -> Bool {
  @recipients.get(address) is some(recipient) and has_nothing_after(recipient, at)
}

spec fn tells_releases(moved: [(Text, State)], before: Roster, addresses: [Text]) -> Bool {
  (every entry in moved {
    addresses.has(entry.0) and entry.1 == before.history_of(entry.0).state() and entry.1 != :active
  })
    and (every address in addresses {
      before.history_of(address).state() == :active or moved.any(entry => entry.0 == address)
    })
    and (every i in 1..moved.size { moved[i - 1].0 < moved[i].0 })
}

fn Roster.inactive_among(self, addresses: [Text]) -> List<(Text, State)> {
  proved require every address in addresses { @recipients.has(address) }
  proved require every i in 0..addresses.size {
    every j in i + 1..addresses.size { addresses[i] < addresses[j] }
  }

  claim tells_releases(result, self, addresses)

  var inactive = List<(Text, State)>()
  for index, address in addresses {
    invariant tells_releases(inactive, self, addresses[..index])

    state = @recipients[address].state()
    if state != :active { inactive.push((address, state)) }
  }

  inactive
}

// Releases all of these addresses or none. Returns who moved and from where, in order of address.
pub fn Roster.release(edit self, addresses: [Text], at: Moment) -> List<(Text, State)> {
  claim succeeds == every address in addresses { (old self).can_release(address, at) }
  claim if fails { identical(self, old self) }
  claim identical(@counted_before_v5, old @counted_before_v5),
    identical(@forgotten_up_to, old @forgotten_up_to)

  // Just those who are named are released.
  claim if succeeds {
    every address: Text {
      if addresses.has(address) {
        @recipients.get(address) is some(after) and is_just_released(after, at)
      } else {
        @recipients.get(address) == (old @recipients).get(address)
      }
    }
  }

  // Each of them who wasn't active is reported once, and nobody else is.
  claim if succeeds { tells_releases(result, old self, addresses) }

  var named = addresses.sorted()
  named.dedup()
  obstacles = named.filter_map(address => (address, try @obstacle(address, at)))
  prove every entry in obstacles { addresses.has(entry.0) and not @can_release(entry.0, at) }
  prove obstacles.is_empty() or not @can_release(obstacles[0].0, at)
  if not obstacles.is_empty() { fail NotReleased { obstacles } }

  prove every address in named { @can_release(address, at) }
  moved = @inactive_among(named)
  for index, address in named {
    invariant every other: Text {
      if named[..index].has(other) {
        @recipients.get(other) is some(after) and is_just_released(after, at)
      } else {
        @recipients.get(other) == (old @recipients).get(other)
      }
    }

    @recipients[address].release(at)
  }

  moved
}

// Whether this report has counted already, or has been set aside for any reason.
spec fn Roster.has_settled(self, address: Text, reading: Reading) -> Bool {
  @passes_over(address, reading)
    or (@recipients.get(address) is some(history)
      and (accounts_for(history.steps, reading.event)
        or (history.released_at is some(at) and reading.event.attempt.at <= at)))
}

// Whether the states have a report or a release on this address at just this time.
spec fn Roster.has_time(self, address: Text, at: Moment) -> Bool {
  @forgotten_up_to.get(address) == at
    or (@recipients.get(address) is some(history)
      and (history.released_at == at or history.steps.last()?.event.attempt.at == at))
    or (@counted_before_v5.get(address) is some(known) and known.has_time(at))
}

// Whether `up_to` is late enough that nothing counts again, and no later than it has to be.
spec fn Roster.is_cutoff(self, address: Text, up_to: Moment?) -> Bool {
  (if up_to is some(at) { @has_time(address, at) }) and every reading: Reading {
    not @has_settled(address, reading) or (up_to is some(at) and reading.is_up_to(at))
  }
}

// The time of the latest report or release that has been recorded on this address.
fn Roster.latest(self, address: Text) -> Moment? {
  claim @is_cutoff(address, result)

  recorded =
    later_time(@recipients.get(address)?.latest(), @counted_before_v5.get(address)?.latest())
  later_time(recorded, @forgotten_up_to.get(address))
}

// Forgets everyone who isn't subscribed. Returns them and their states, in order of address.
pub fn Roster.prune(edit self, subscribed: Set<Text>) -> List<(Text, State)> {
  // A subscriber's history stays as it was, and so does which of their reports will count.
  claim every address in subscribed {
    @recipients.get(address) == (old @recipients).get(address)
      and identical(@counted_before_v5.get(address), (old @counted_before_v5).get(address))
      and @forgotten_up_to.get(address) == (old @forgotten_up_to).get(address)
  }

  // Nobody else has a history or a report left.
  claim every address: Text {
    subscribed.has(address) or not (@recipients.has(address) or @counted_before_v5.has(address))
  }

  // Each address that's lost is returned once, with the state that it had, and no other is.
  claim every address, _ in old @recipients {
    @recipients.has(address) or result.any(entry => entry.0 == address)
  }

  claim every entry in result {
    not @recipients.has(entry.0) and (old @recipients).get(entry.0)?.state() == entry.1
  }

  claim every i in 1..result.size { result[i - 1].0 < result[i].0 }

  // No report on them counts twice, or in spite of a release. No later one is set aside.
  claim every address: Text {
    if (old @recipients).has(address) and not subscribed.has(address) {
      (old self).is_cutoff(address, @forgotten_up_to.get(address))
    } else {
      @forgotten_up_to.get(address) == (old @forgotten_up_to).get(address)
    }
  }

  var leavers = List<(Text, State)>()
  for address, recipient in @recipients {
    invariant every other: Text {
      if @recipients.has(other) and not subscribed.has(other) and not _rest.has(other) {
        (old self).is_cutoff(other, @forgotten_up_to.get(other))
          and leavers.any(entry => entry.0 == other)
      } else {
        @forgotten_up_to.get(other) == (old @forgotten_up_to).get(other)
      }
    }

    invariant every entry in leavers {
      not subscribed.has(entry.0)
        and not _rest.has(entry.0)
        and @recipients.get(entry.0)?.state() == entry.1
    }

    invariant every i in 0..leavers.size {
      every j in 0..i { leavers[i].0 != leavers[j].0 }
    }

    if subscribed.has(address) { continue }
    leavers.push((address, recipient.state()))
    if @latest(address) is some(at) { @forgotten_up_to[address] = at }
  }

  @recipients.retain((address, _) => subscribed.has(address))
  @counted_before_v5.retain((address, _) => subscribed.has(address))
  leavers.sort_by(((address, _)) => address[..])
  leavers
}
