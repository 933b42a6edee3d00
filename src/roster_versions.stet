// Each version of the file of states, newest first, with its upgrade from the one before.
part of roster

Roster is Json {
  is_saved = true
  version = 5

  fn upgrade(take old: RosterV4) -> Roster {
    // What was recorded stays, and just the bounces that it accounts for will be passed over too.
    claim identical(result.recipients, old.recipients)
    claim identical(result.forgotten_up_to, old.forgotten_up_to)
    claim every address: Text, reading: Reading {
      is_counted_before_v5(result.counted_before_v5, address, reading)
        == (is_counted_in(old.counted_by_v1, address, reading.event, reading.before_v5.v1)
          or (old.recipients.get(address) is some(history)
            and was_counted(history, reading.event, reading.before_v5.v2_to_v4)))
    }

    var counted = Map<Text, CountedBeforeV5>()
    for address, v1 in old.counted_by_v1 {
      counted[address] = CountedBeforeV5 { v1, v2_to_v4: none }
    }

    for address, recipient in old.recipients {
      counted[address] = CountedBeforeV5 {
        v1: old.counted_by_v1.get(address),
        v2_to_v4: CountedByOneVersion.of(recipient),
      }
    }

    Roster {
      recipients: old.recipients,
      counted_before_v5: counted,
      forgotten_up_to: old.forgotten_up_to,
    }
  }

  counted_before_v5 as "inherited"
}

// The states as they were saved while a 4.x.x behind 5.0.0 was hard, and some reports were split
// into other fields than they are today.
type RosterV4 {
  recipients: Map<Text, History>,
  counted_by_v1: Map<Text, CountedByOneVersion>,
  forgotten_up_to: Map<Text, Moment>,
}

RosterV4 is Json {
  version = 4

  fn upgrade(take old: RosterV3) -> RosterV4 {
    claim identical(result.recipients, old.recipients),
      identical(result.counted_by_v1, old.counted_by_v1)
    claim result.forgotten_up_to.is_empty()

    RosterV4 {
      recipients: old.recipients,
      counted_by_v1: old.counted_by_v1,
      forgotten_up_to: Map(),
    }
  }

  counted_by_v1 as "inherited"
}

// The states as they were saved before anyone could be forgotten. The program that wrote those has
// to refuse today's, or it would count the forgotten reports again.
type RosterV3 { recipients: Map<Text, History>, counted_by_v1: Map<Text, CountedByOneVersion> }

RosterV3 is Json {
  version = 3

  fn upgrade(take old: RosterV2) -> RosterV3 {
    claim identical(result.recipients, old.recipients),
      identical(result.counted_by_v1, old.counted_by_v1)

    RosterV3 { recipients: old.recipients, counted_by_v1: old.counted_by_v1 }
  }

  counted_by_v1 as "inherited"
}

// The states as they were saved before there were releases. The program that wrote those has to
// refuse today's, or it would drop the releases and count the old bounces again.
type RosterV2 { recipients: Map<Text, History>, counted_by_v1: Map<Text, CountedByOneVersion> }

RosterV2 is Json {
  version = 2

  fn upgrade(take old: RosterV1) -> RosterV2 {
    // What was recorded stays, and just the bounces that it accounts for will be passed over.
    claim identical(result.recipients, old.recipients)
    claim every address: Text, event: Event, v1_attempt: Attempt {
      is_counted_in(result.counted_by_v1, address, event, v1_attempt)
        == (old.recipients.get(address) is some(history)
          and was_counted(history, event, v1_attempt))
    }

    var counted = Map<Text, CountedByOneVersion>()
    for address, recipient in old.recipients {
      counted[address] = CountedByOneVersion.of(recipient)
    }

    RosterV2 { recipients: old.recipients, counted_by_v1: counted }
  }

  counted_by_v1 as "inherited"
}

// The states as they were saved while every 5.x.x was hard, and a warning was a soft bounce.
type RosterV1 { recipients: Map<Text, History> }

RosterV1 is Json

spec fn is_counted_in(
  counted: Map<Text, CountedByOneVersion>,
  address: Text,
  event: Event,
  old_attempt: Attempt,
) -> Bool {
  counted.get(address) is some(known) and known.has(event, old_attempt)
}
