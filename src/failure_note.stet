// When and why a parcel's last try failed, which only the manifest shows.
import io
import tasks
import ./layout
import ./room
import ./spares
import ./spool { Spool }

// Delivery doesn't depend on this note, so it goes on even if the disk has no room for it.
pub fn save(spool: Spool, number: Int, reason: Str) {
  // It writes only the note, and never in the reserve's room.
  claim before io.Folder.save(_, path, _, _, _) {
    path == layout.reserve
      or (path == layout.file(number, :failure) and room.restore_reserve returned _)
  }

  claim before Spool.remove(_, removed, part, _) { removed == number and part is :spare }

  note = "{Clock.now().round_down(1ms)}: {reason}"
  tasks.uncanceled(forever, () => {
    room.restore_reserve(spool)
    spool.top.save(layout.file(number, :failure), note, durable: false)
    spares.give_way_to(spool, number, :failure_note)
  }) catch e {
    Log.line("parcels: the manifest won't show this failure: {e}")
  }
}

// The note isn't synced, so a power cut may have left anything in it.
pub fn load(spool: Spool, number: Int) -> Text? {
  (try spool.read_if_there(number, :failure)).utf8_lossy()
}
