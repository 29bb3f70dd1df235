// How far an application has got. The server and the page both shorten that, so it's here.

// `position` is 1 at the front of the line. `Advice` is a parameter because it's a saved type, and
// those stay in src/records.stet, which this folder can't import.
pub type StatusWith<Advice> =
  | waiting(position: Int)
  | returned(advice: Advice)
  | approved(entry: Int)
  | withdrawn

// What a badge shows. The office's list is sent this, since a crowd's advice wouldn't fit.
pub type ShortStatus = waiting(position: Int) | returned | approved | withdrawn

pub fn StatusWith.short<Advice>(self) -> ShortStatus {
  match self {
    :waiting(position) => :waiting(position)
    :returned(_) => :returned
    :approved(_) => :approved
    :withdrawn => :withdrawn
  }
}
