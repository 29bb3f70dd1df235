// The code of a refusal for a change that the person may not have seen. Stet's `Seen` and `Edit`
// give it too.
pub const changed_elsewhere = "changed_elsewhere"
