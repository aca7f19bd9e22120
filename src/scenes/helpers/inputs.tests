// The values that generated tests draw from, where several subjects need the same ones.
import ./manifests { refused_state }

pub table Piece | text: Str {
  newline       | "\n"
  start         | "ab"
  record        | "c\n"
  several       | "d\nef\r\ng"
}

pub table Header | line: Str {
  absent         | ""
  short          | "#\n"
  long           | "#longer,than,any,size\n"
}

pub type Pieces = List<Piece> where it.size <= 12
pub type SmallSize = Int where 1 <= it <= 16

pub type EarlyParcel = Int where 1 <= it <= 4

pub type FewJobs = Int where 1 <= it <= 3
pub type Refusals = List<Bool> where 1 <= it.size <= 4

pub table Fate | state: Str       | is_open: Bool {
  waiting      | "waiting"        | true
  set_aside    | refused_state    | true
  delivered    | "delivered"      | false
  written_off  | "written off: x" | false
}
