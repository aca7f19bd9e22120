// Slow, plain accounts of what the program should do. They share no code with it.
import ./inputs { Fate }

// The parcels that a size should give, worked out a whole record at a time.
pub fn model(input: Str, size: Int) -> List<Text> {
  var texts = List<Text>(), record = ""
  for at, byte in input.bytes {
    record.push_char(Char(byte))
    if byte != '\n' and at < input.size - 1 { continue }
    if texts.last() is some(open) and open.size + record.size <= size {
      texts[texts.size - 1].add(record)
    } else {
      texts.push(record)
    }

    record = ""
  }

  texts
}

// What `states` should return, if each parcel has two records.
pub fn model_states(fates: [Fate]) -> List<Text> {
  var lines = fates.map(fate => copy fate.state)
  (set_aside, written_off) =
    (fates.count(f => f is :set_aside), fates.count(f => f is :written_off))
  if set_aside + written_off > 0 {
    settled = 2 * (fates.find_where(fate => fate.is_open) else fates.size)
    lines.push(
      "settled through record {settled}, with {set_aside} set aside and {written_off} written off"
    )
  }

  complete = 2 * (fates.find_where(fate => fate is not :delivered) else fates.size)
  open = fates.count(fate => fate.is_open)
  waiting = if open == 1 { "1 parcel" } else { "{open} parcels" }
  lines + ["complete through record {complete} of {2 * fates.size}, with {waiting} waiting"]
}
