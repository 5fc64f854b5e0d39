// Locks a store's folder, and checks that the files in it are still the ones that were opened.
import file_details
import io
import system
import ./store_problem { Problem }

const lock_wait = 10s

// The folder is opened once, and so stays the same whatever becomes of its path. `log` and `pages`
// say where the store's files are in it.
pub program_only type StoreFolder {
  pub readonly folder: io.Folder,
  _lock: io.Lock,
  pub readonly log: Text,
  pub readonly pages: Text,
}

// Like `lock_folder`, but there has to be a store in it.
pub fn lock_store(path: Path, shared: Bool) -> StoreFolder {
  if not io.exists("{path}/log") { fail Problem.missing }
  lock_folder(path, shared)
}

pub fn lock_folder(path: Path, shared: Bool) -> StoreFolder {
  folder = io.Folder.open_to_edit(path)
  lock = folder.lock(lock_wait, shared) catch io.Error { reason: :busy, .. } { fail Problem.in_use }
  StoreFolder {
    log: locate(folder, path, "log"),
    pages: locate(folder, path, "pages"),
    folder,
    _lock: lock,
  }
}

// Fails unless `name` still leads to the file that was opened.
pub fn StoreFolder.check_still_has(self, name: Str, opened: io.File) {
  check_same(@folder.stat(name), opened)
}

// Another handle on the same file, to write through.
pub fn StoreFolder.reopen(self, name: Str, opened: io.File) -> io.File {
  file = @folder.open_to_write(name, create: false)
  check_same(file.stat(), opened)
  file
}

fn check_same(found: system.Stat?, opened: io.File) {
  if not (found is some(stat) and stat.is_same_file(opened.stat())) { fail Problem.replaced }
}

// A store's file may be a link to elsewhere in its folder, which an open folder wouldn't follow.
fn locate(folder: io.Folder, path: Path, name: Str) -> Text {
  if folder.stat(name)?.kind is not some(:link) { return name }
  file_details.resolve_inside_text(path, name, :follow)
}
