// Prints each parcel's range and state, and how far delivery is complete. It takes no lock, so it
// neither waits for a run nor holds one up.
import io
import system
import ./aside
import ./failure_note
import ./journal
import ./layout
import ./ledger { Ledger, Parcel }
import ./reading { Reading }
import ./spool { Spool }
import ./write_offs

const heading = "parcel\tfirst\tlast\tbytes\tcrc32\tclosed_at\tclosed_by\tstate\n"

fn row(parcel: Parcel, state: [u8]) -> List<u8> {
  Parcel { number, first_record, last_record, bytes, crc32, closed_at, closed_by } = parcel
  columns = "{number}\t{first_record}\t{last_record}\t{bytes}\t{Int(crc32).hex(8)}\t"
    + "{closed_at.round_down(1ms)}\t{closed_by.name}\t"
  concat([columns, state, "\n"])
}

fn waiting_state(spool: Spool, parcel: Parcel, causes: Map<Int, Text>) -> Text {
  if causes.get(parcel.number) is some(cause) { return "set aside: {system.unquoted_line(cause)}" }
  note = failure_note.load(spool, parcel.number) else return "waiting"
  "waiting, failed at {system.unquoted_line(note)}"
}

fn settled_line(ledger: Ledger, causes: Map<Int, Text>) -> Text {
  set_aside = causes.count((number, _) => ledger.waiting.has(number))
  if set_aside == 0 and ledger.written_off.is_empty() { return "" }
  "settled through record {ledger.settled_through()}, "
    + "with {set_aside} set aside and {ledger.written_off.size} written off\n"
}

fn summary(ledger: Ledger) -> Text {
  noun = if ledger.waiting.size == 1 { "parcel" } else { "parcels" }
  "complete through record {ledger.complete_through()} of {ledger.numbering.records}, "
    + "with {ledger.waiting.size} {noun} waiting\n"
}

pub fn print(spool: Spool, only_waiting: Bool) {
  // In this order, a parcel that moves on meanwhile is shown in a state that it has had.
  files = spool.list()
  causes = aside.causes(spool, files)
  Reading { ledger, journal: file, end } = reading.for_command(spool, files)

  // The last parcel's entry may not be synced yet. If a power cut took it back, the next run would
  // close that parcel again, perhaps with another header. A disk that has failed or is read-only
  // still gets its manifest.
  if ledger.waiting.has(ledger.numbering.parcels) {
    spool.top.sync(layout.journal) catch _ {}
  }

  io.with_stdout(add => {
    add(heading)

    // The journal is read again, so that a long history needn't fit in memory.
    _ = journal.each_entry(file, end, (entry, _) => if entry is :closed(parcel) {
      if ledger.waiting.has(parcel.number) {
        add(row(parcel, waiting_state(spool, parcel, causes)))
      } else if only_waiting {
        return
      } else if ledger.written_off.has(parcel.number) {
        add(row(parcel, concat(["written off: ", write_offs.reason_for(spool, parcel.number)])))
      } else {
        add(row(parcel, "delivered"))
      }
    })

    add(settled_line(ledger, causes))
    add(summary(ledger))
  })
}
