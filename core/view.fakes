// Real fingerprints turn nearly every other layout away before its cells are compared. So tests
// give a view a false one, which no code outside a test can do.
pub fn view_with_fingerprint(grid: Grid, fingerprint: Fingerprint) -> View {
  View { ..View.of(grid), fingerprint }
}
