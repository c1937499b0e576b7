// The daemon's own files, and how a saved copy is kept the same as what's in force.
import io
import ./entries { Entries }
import ./problems { Problem }
import ./timetable { Timetable }

pub type StateFolder {
  // It's held for as long as the daemon runs.
  lock: io.Lock,
  pub timetable: SavedCopy<Timetable>,
  pub entries: SavedCopy<Entries>,
  // The announcer saves this itself.
  pub readonly announced: Path,
}

pub fn StateFolder.open(folder: Path) -> StateFolder {
  io.make_folders(folder)
  lock = io.lock("{folder}/lock", 0s) catch io.Error { reason: :busy, .. } {
    fail Problem("another daemon is using {folder.display()}")
  }

  StateFolder {
    lock,
    timetable: SavedCopy { file: "{folder}/timetable.json" },
    entries: SavedCopy { file: "{folder}/entries.json" },
    announced: "{folder}/announced.json",
  }
}

pub trait Savable {
  // What a message calls one that's proposed, and the one that's in force.
  const proposed_name: Str
  const in_force_name: Str

  save_to(self, file: Path) fails io.Error
}

Timetable is Savable {
  proposed_name = "the new timetable"
  in_force_name = "the timetable that's in force"

  fn save_to(self, file: Path) { @save(file) }
}

Entries is Savable {
  proposed_name = "the change"
  in_force_name = "the changes that are in force"

  fn save_to(self, file: Path) { @save(file) }
}

pub type SavedCopy<T> {
  pub readonly file: Path,
  // Whether the file is known to have what's in force. That isn't known at a start, since the last
  // daemon may have left a file that was never synced, or that's in an earlier layout.
  is_current: Bool = false,
}

// If this succeeds, the caller has to put `proposed` in force.
pub fn SavedCopy.replace<T: Savable>(edit self, proposed: T, in_force: T) {
  proposed.save_to(@file) catch e {
    // A save can fail after it has replaced the file, and a restart would then find what was
    // refused.
    @is_current = false
    @keep_current(in_force)
    fail Problem("{T.proposed_name} couldn't be saved, so it isn't in force: {e}")
  }

  @is_current = true
}

// The building still has to run if the disk is full, so this only logs a failure, and the daemon
// calls it again until it works.
pub fn SavedCopy.keep_current<T: Savable>(edit self, in_force: T) {
  if @is_current { return }
  in_force.save_to(@file) catch e {
    Log.line("couldn't save {T.in_force_name}: {e}")
    return
  }

  @is_current = true
}
