// Decides what's up to date, on a screen whose design can be changed.
import ../../share/comparing { Features }
import ../../share/design { Design }
import ../../src/findings { Findings }

// The design and the marks that are on the screen, and the last search that came. Until their own
// search has come, that's for an earlier design or earlier marks.
pub data Lookup { design: Design, kept: Features, last: Findings? }

// Returns none until this design's own search has come. Marks don't alter what's close.
pub fn Lookup.findings(self) -> read Findings? {
  if @last is some(found) and found.design == @design { found } else { none }
}

pub fn Lookup.is_searching(self) -> Bool { @findings() is none }

// Suggestions are only right for the marks that they were found with.
pub fn Lookup.has_own_suggestions(self) -> Bool { @findings()?.kept == @kept }

// Neither is true while it's searching.
pub fn Lookup.is_clear(self) -> Bool { @findings() is some(found) and found.too_close.is_empty() }

pub fn Lookup.is_too_close(self) -> Bool { not @is_searching() and not @is_clear() }
