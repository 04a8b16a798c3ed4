// Which release finishes the switch, and which ones retreat from it.

// What the user knows of the switch.
pub data Switch { from: Text? = none, to: Text? = none }

// Unless the user says otherwise, the switch was an upgrade. Both lists have the oldest first.
pub fn Switch.finish(self, installed: [Text], in_use: [Text]) -> Text? {
  if @to is not none { return @to }
  candidates = if in_use.is_empty() { installed } else { in_use }
  candidates.last_where(name => @from != name)
}

// With several releases in use, any might be the one to go back to. With only one, there's nothing
// to go back from unless the finish is blocked, as when a switch outran the unpacking.
pub fn Switch.retreats(self, installed: [Text], in_use: [Text], is_blocked: Bool) -> List<Text> {
  if @from is some(origin) { return [origin] }

  finish = @finish(installed, in_use) else return []
  others = in_use.filter(name => name != finish)
  if not others.is_empty() or not is_blocked { return others.reversed() }

  position = installed.find(finish) else panic("the finish is an installed release")
  installed[..position].last_items(1)
}
