// Fills tables whose cells depend on their neighbors, such as edit distances, a whole slanted line
// of cells at a time, so that the calculation can use vector instructions.

pub module

import ./slant as slants

pub type Offset = slants.Offset
pub type Slant = slants.Slant

pub const max_slant = slants.max_slant

pub const up: Offset = Offset { rows: -1, columns: 0 }
pub const left: Offset = Offset { rows: 0, columns: -1 }
pub const up_left: Offset = Offset { rows: -1, columns: -1 }
pub const up_right: Offset = Offset { rows: -1, columns: 1 }

pub data NoValidSlant {}

NoValidSlant is Shown {
  fn text(self) -> Text {
    "no slant from 0 to {max_slant} puts every dependency before its cell"
  }
}

// A calculation's dependencies, and the slant that was chosen for them.
pub type Plan { pub readonly offsets: List<Offset>, pub readonly slant: Slant }
  claim slants.is_valid(@slant, @offsets)

pub fn Plan.new(offsets: [Offset]) -> Plan fails NoValidSlant {
  claim fails == every slant in 0..=max_slant { not slants.is_valid(slant, offsets) }
  claim if succeeds { result.offsets == offsets }
  claim if succeeds {
    every smaller in 0..result.slant { not slants.is_valid(smaller, offsets) }
  }

  slant = slants.smallest_for(offsets) else fail NoValidSlant {}
  Plan { offsets, slant }
}
