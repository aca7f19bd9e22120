// The simulated machines that run the real main, whose clocks start just after 09:00. The tests
// that use them are in scenes/, with a file for each subject, and what those share is in
// scenes/helpers/.
import system
import server/scenarios { main_host }
import ./scenes/helpers/service { FakeService, Service, upload }

with scenarios, Service = FakeService.new()

pub fn with_machine(scene: fn()) {
  scenarios.run(main, autostart: false, other_programs: _ => upload(), scene)
}

// A disk that has room for only so many files, however small they are.
data FewFiles { most: Int }

fn FewFiles.is_full(self) -> Bool { main_host().edit_disk(disk => disk.files.size) >= @most }

FewFiles is Disk {
  forward open_like,
    open_to_change,
    open_above,
    save_target,
    draft_in_turn,
    draft_like,
    publish,
    copy_range,
    read_at,
    read_at_yielding,
    write_at,
    sync,
    sync_yielding,
    resize,
    reserve,
    truncate_and_reopen,
    size,
    stat_file,
    lock,
    is_locked,
    sync_parent,
    unlink,
    keep_open,
    free_space,
    close,
    real_path

  fn open(self, at: system.At, mode: system.OpenMode, access: system.FileAccess) -> Disk.open {
    is_new = mode is :open_or_create | :create_new and Fs.stat_path(at) is :failed(:missing)
    if is_new and @is_full() { :failed(:full) } else { Disk.open(at, mode, access) }
  }

  fn draft(
    self,
    folder: system.OpenFile,
    name: [u8],
    overwrite: system.Overwrite,
    mode: Int?,
  ) -> Disk.draft {
    if @is_full() { :failed(:full) } else { Disk.draft(folder, name, overwrite, mode) }
  }

  fn create_to_replace(
    self,
    folder: system.OpenFile,
    name: [u8],
    old_folder: system.OpenFile,
    old_name: [u8],
  ) -> Disk.create_to_replace {
    if @is_full() {
      :failed(:full)
    } else {
      Disk.create_to_replace(folder, name, old_folder, old_name)
    }
  }
}

pub fn with_room_for(most: Int, scene: fn()) {
  scenarios.run(
    () => with Disk = FewFiles { most } { main() },
    autostart: false,
    other_programs: _ => upload(),
    scene,
  )
}

// On the second disk, a spool with one parcel leaves no room for another file.
pub fn with_either_disk(scene: fn()) {
  if each(true, false) { with_machine(scene) } else { with_room_for(6, scene) }
}
