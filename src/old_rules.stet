// Reads a report as earlier versions did. That's how their states have it, so it's how to tell
// whether they've counted it. A version here is one of the file of states, which is now at 5.
import extra/mime
import ./ladder { Attempt }
import ./old_counts { AttemptsBeforeV5 }
import ./outline { Outline, status_parts }
import ./recipient_fields { Entry, one_for_each_address }
import ./status_fields
import ./verdicts { Verdict, is_refusal }

// Version 1 went by the status's class alone, and took a warning for a soft bounce.
fn verdict_in_v1(fields: mime.Headers) -> Verdict? {
  verdicts.agreed_verdict(fields, (action, status) => {
    verdict = try verdicts.verdict_by_class(action, status.bytes.first())
    if verdict == :warning { :soft } else { verdict }
  })
}

// Versions 2 to 4 took a refusal's code from a Diagnostic-Code, but no 4.x.x.
fn verdict_in_v2_to_v4(fields: mime.Headers) -> Verdict? {
  code = verdicts.diagnosed_soft_code(fields)
  verdicts.verdict_in(fields, if code is some(found) and is_refusal(found) { code } else { none })
}

// The attempt that a version found for each address. Its time may differ from today's too, since
// another of the address's entries may have stood for it.
fn attempts(
  message: mime.Part,
  groups: [mime.Headers],
  verdict_in: fn(mime.Headers) -> Verdict?,
) -> Map<Text, Attempt> {
  report_time = recipient_fields.report_time_in(message.headers, groups)
  found = groups.filter_map(fields => {
    if recipient_fields.has_run_together(fields) { return none }
    Entry {
      address: try recipient_fields.recipient_in(fields),
      verdict: try verdict_in(fields),
      at: try recipient_fields.attempt_time_in(fields, report_time),
    }
  })

  Map.of_pairs(
    one_for_each_address(found).filter_map(entry => (entry.address, try entry.attempt()))
  )
}

// Whether versions 2 to 4 found just today's entries in the same text. All that they read otherwise
// is a Diagnostic-Code, where they took fewer codes and none that isn't taken today. So they differ
// only where it gives today's status. `today` shows that, unless the new status contradicts a
// second Status and so leaves the recipient with no entry.
fn is_same_in_v2_to_v4(groups: [mime.Headers], today: [Entry]) -> Bool {
  not today.any(entry => entry.is_explained)
    and not groups.any(fields => fields.get_all("status").size > 1)
}

// Whether version 1 did too, given that those did. With one Status and no help from a
// Diagnostic-Code, it understood the same entries, and judged only these two kinds otherwise.
fn is_also_same_in_v1(today: [Entry]) -> Bool {
  not today.any(entry => entry.verdict == :warning or is_refusal(entry.status))
}

// What earlier versions found in one report, by address. Reading it again is slow, so a map is left
// empty if it would only repeat what's found today.
pub type OldFindings { v1: Map<Text, Attempt> = Map(), v2_to_v4: Map<Text, Attempt> = Map() }

// `groups` and `today` are from today's reading of the outline's text.
pub fn OldFindings.of(outline: Outline, groups: [mime.Headers], today: [Entry]) -> OldFindings {
  message = outline.whole

  // They all read the status part's whole body and no more, so no shortcut holds for other text.
  if outline.is_just_the_body and is_same_in_v2_to_v4(groups, today) {
    if is_also_same_in_v1(today) { return OldFindings {} }

    // Version 1's groups differed from these only in the Diagnostic-Code, which it never read.
    return OldFindings { v1: attempts(message, groups, verdict_in_v1) }
  }

  body = status_parts(message).first()?.decoded_body_lossy() else []
  old_groups = status_fields.groups_before_v5(body)
  OldFindings {
    v1: attempts(message, old_groups, verdict_in_v1),
    v2_to_v4: attempts(message, old_groups, verdict_in_v2_to_v4),
  }
}

pub fn OldFindings.time_in_v1(self, address: Text) -> Moment? { @v1.get(address)?.at }

// Today's attempt stands in for that of a version that found the same, or found none.
pub fn OldFindings.attempts_on(self, address: Text, today: Attempt) -> AttemptsBeforeV5 {
  AttemptsBeforeV5 { v1: @v1.get(address) else today, v2_to_v4: @v2_to_v4.get(address) else today }
}
