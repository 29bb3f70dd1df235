// The rows that the server saves. A form shows the message that follows each `where`.
import ../share/design { Design }

pub type UserName = Text
  where not it.is_blank() and it.char_count() <= 100, "Enter a name of up to 100 characters."

// The person, family or body that a coat of arms belongs to.
pub type Bearer = Text
  where not it.is_blank() and it.char_count() <= 100,
    "Say whose arms these are, in up to 100 characters."

pub type Source = Text
  where not it.is_blank() and it.char_count() <= 300,
    "Say where they were found, in up to 300 characters."

// ## The register

// Arms are either granted by this office, or were already borne and were found in some source.
pub type Origin = granted(application_id: Text) | existing(source: Source)

pub data Entry { bearer: Bearer, design: Design, origin: Origin, recorded_at: Moment }
