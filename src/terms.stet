// The terms in which claims speak of the saved data. They go by the rows themselves, and not by an
// index or a list that the code has gathered. No code can call them.
part of state

import server/private_rows
import ../share/comparing { differences, Features }
import ../share/design { Design }
import ./suggesting

// Lets a claim look at anyone's application.
pub spec fn State.application(self, id: Str) -> Application? {
  stored = try @applications.row(id)
  stored.read(private_rows.read_as(stored.owner))
}

// An application's place in line, if it's waiting.
pub spec fn State.place_of(self, id: Str) -> Int? {
  :waiting(place) = (try @application(id)).stage else return none
  place
}

// Whether a design differs enough from all the arms in the register.
pub spec fn State.is_clear_of_register(self, design: Design) -> Bool {
  every number: Int {
    if @register.row(number) is some(entry) { differences(design, entry.design) >= @standard }
  }
}

// Whether a design differs enough from every application that's waiting, apart from one.
pub spec fn State.is_clear_of_line(self, design: Design, apart_from: Str?) -> Bool {
  every id: Text {
    if apart_from != id and @application(id) is some(other) and other.stage is :waiting(_) {
      differences(design, other.proposal.design) >= @standard
    }
  }
}

// Whether an applicant's own search for a design, with these marks, suggests a change.
pub spec fn State.suggests_to_applicant(
  self,
  design: Design,
  kept: Features,
  changed: Design,
) -> Bool {
  suggesting.is_suggested(design, kept, it => @is_clear_of_register(it), changed)
}

// Whether an application is waiting, and differs enough from every one that's waiting ahead of it.
pub spec fn State.has_priority(self, id: Str) -> Bool {
  @application(id) is some(own) and own.stage is :waiting(place) and every other_id: Text {
    if @application(other_id) is some(other)
        and other.stage is :waiting(theirs)
        and theirs < place {
      differences(own.proposal.design, other.proposal.design) >= @standard
    }
  }
}

// Whether someone has an application that's waiting or has been returned.
pub spec fn State.has_open_application(self, applicant_id: Str) -> Bool {
  any id: Text {
    @applications.row(id)?.owner == applicant_id
      and @application(id) is some(application)
      and application.stage is :waiting(_) | :returned(_)
  }
}

// The next place in line is behind everyone, and the next entry's number is free.
pub spec fn State.is_valid(self) -> Bool { @has_valid_places() and @has_valid_numbers() }

pub spec fn State.has_valid_places(self) -> Bool {
  every id: Text {
    if @place_of(id) is some(place) { place <= @last_place }
  }
}

pub spec fn State.has_valid_numbers(self) -> Bool {
  every number: Int {
    if @register.row(number) is not none { number <= @last_entry }
  }
}

pub proof fn new_state_is_valid() { claim State {}.is_valid() }
