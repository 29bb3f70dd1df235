// The rows that the server saves. A form shows the message that follows each `where`.
import ../share/comparing { Features, most_offered }
import ../share/design { Design }

pub type UserName = Text
  where not it.is_blank() and it.char_count() <= 100, "Enter a name of up to 100 characters."

// The person, family or body that a coat of arms belongs to.
pub type Bearer = Text
  where not it.is_blank() and it.char_count() <= 100,
    "Say whose arms these are, in up to 100 characters."

pub type Source = Text
  where not it.is_blank() and it.char_count() <= 300,
    "Say where they were found, in up to 300 characters."

// ## The register

// Arms are either granted by this office, or were already borne and were found in some source.
pub type Origin = granted(application_id: Text) | existing(source: Source)

pub data Entry { bearer: Bearer, design: Design, origin: Origin, recorded_at: Moment }

// One line of the register's history. `before` is none for arms that were entered, and `after` for
// those that were removed.
pub data Amendment { at: Moment, actor_id: Text, before: Entry?, after: Entry? }

// ## Applications

// Anyone may join, and applications and their history are kept for good. Without these limits, one
// account could add more than the office's screens can read.
pub const most_applications = 100
pub const full_history = 100  // An application with this many lines takes no new place.

pub type Statement = Text where it.char_count() <= 2_000, "Keep the statement to 2,000 characters."

// What an applicant asks for. `kept` has the features that no suggestion may change.
pub data Proposal {
  bearer: Bearer,
  statement: Statement,
  design: Design,
  kept: Features = Features {},
}

pub type AdviceText = Text
  where not it.is_blank() and it.char_count() <= 2_000,
    "Give the applicant some advice, in up to 2,000 characters."

// Whatever is missing from a full list of suggestions would point to a confidential design, so a
// researcher only passes on a few. These are whole designs. The type and `Advice.changes` keep
// their names because saved/ records them, and calls send the field's.
pub type OfferedChanges = List<Design> where it.size <= most_offered, "Offer up to three changes."

pub data Advice { text: AdviceText, changes: OfferedChanges }

// A place is like a ticket from a roll: the lower number came first, and none is given twice.
pub type Stage = waiting(place: Int) | returned(advice: Advice) | approved(entry: Int) | withdrawn

// `since` is when it reached its stage.
pub data Application { proposal: Proposal, stage: Stage, since: Moment }

// One line of an application's history, with the design as it was then.
pub data Step { at: Moment, actor_id: Text, design: Design, stage: Stage }

// ## Research notes

pub type NoteText = Text
  where not it.is_blank() and it.char_count() <= 4_000, "Write a note of up to 4,000 characters."

pub data Note { author_id: Text, at: Moment, text: NoteText }
