// The names of a spool's files, from its top.

pub const journal = "journal"
pub const lock = "lock"
pub const reserve = "reserve"
pub const turns = "turns"

// The folder that has every parcel's files.
pub const parcels = "parcels"

// The files that a parcel may have, by their endings.
pub type Part =
  | records  // its bytes, exactly as they arrived
  | header   // the line that goes before those, if it has one
  | marks    // while it's open, how to tell how many of those a crash has spared
  | kept     // until it's closed, the start of its first line, if a stop left that unfinished
  | failure  // when and why its last try failed, which only the manifest reads
  | aside    // while it's set aside, why
  | spare    // an empty file that keeps the room for one of those two (see spares.stet)

// What the operator has ordered for a parcel. Each order is a file at the top of the spool, where a
// run can look often without listing its whole backlog.
pub type Order =
  | retry        // until a run has seen it
  | written_off  // for ever

pub fn file(number: Int, part: Part) -> Text { "{parcels}/{number.zero_pad(10)}.{part.name}" }

pub fn order(number: Int, kind: Order) -> Text { "{kind.name}.{number}" }
