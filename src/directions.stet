// Which release finishes the switch, and which ones retreat from it.

// What the user knows of the switch.
pub data Switch { from: Text? = none, to: Text? = none }

// What the disk says of it. Both lists have the oldest release first. `is_adrift` means that some
// link has lost its release, as when `current` is missing.
pub data Evidence { installed: List<Text>, in_use: List<Text>, is_adrift: Bool }

// Unless the user says otherwise, the switch was an upgrade. Links that are adrift may have been on
// their way to a release that's not in use yet.
pub fn Switch.finish(self, evidence: Evidence) -> Text? {
  if @to is not none { return @to }
  is_open = evidence.is_adrift and evidence.in_use.size < 2
  candidates = if is_open { evidence.installed } else { evidence.in_use }
  candidates.last_where(name => @from != name)
}

// With several releases in use, any might be the one to go back to. Otherwise there's nothing to go
// back from, unless links are adrift or the finish is blocked, as when it outran the unpacking.
// A missing link counts as a blocked finish.
pub fn Switch.retreats(self, evidence: Evidence, is_blocked: Bool) -> List<Text> {
  if @from is some(origin) { return [origin] }

  finish = @finish(evidence) else return []
  others = evidence.in_use.filter(name => name != finish)
  if not others.is_empty() { return others.reversed() }
  if not is_blocked and not evidence.is_adrift { return [] }

  position = evidence.installed.find(finish) else panic("the finish is an installed release")
  evidence.installed[..position].last_items(1)
}
