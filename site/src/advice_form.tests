// A researcher may send the draft just as it is, so it can only use what the applicant may know.
test "drafted advice depends on nothing but the recorded arms that are too close" (
  findings: Findings,
) {
  var public = Findings {
    ..findings,
    too_close: findings.too_close.filter(rival => rival.standing is :recorded(_)),
    held_up: [],
    nearest_clear: [],
  }

  public.suggestions.changes = []
  public.suggestions.dead_end = none
  expect usual_advice(findings) == usual_advice(public)
}
