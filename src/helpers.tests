import ./setup { Change, Setup }

// The settings after a reset and then these changes.
pub fn setup_with(changes: [Change]) -> Setup {
  var changed = Setup()
  for change in changes { changed.apply(change) }
  changed
}
