// The only way to reach the scheme's files. Commands take turns by an flock on the folder itself,
// which the kernel releases if a command dies.
import io

// It owns the lock, and nothing can take that out of it. So whatever is read or saved through it is
// under the lock, and code that lets go of the lock and then saves doesn't compile.
pub type LockedFolder { folder: io.Folder, lock: io.Lock }

// Waits until no other command has the folder.
pub fn LockedFolder.open(path: Path, create: Bool = false) -> LockedFolder {
  claim before io.Folder.lock(_, _, shared) { not shared }
  claim if succeeds {
    any io.Folder.lock(locked, _, _) returned lock {
      identical(result.folder, locked) and identical(result.lock, lock)
    }
  }

  folder = if create { io.Folder.open_or_create(path) } else { io.Folder.open_to_edit(path) }
  lock = folder.lock()
  LockedFolder { folder, lock }
}

pub fn LockedFolder.exists(self, name: Str) -> Bool { @folder.exists(name) }
pub fn LockedFolder.read(self, name: Str) -> List<u8> { @folder.read(name) }
pub fn LockedFolder.sync(self) { @folder.sync() }

// These name their modes, because Linux ignores the umask in a folder that has a default ACL.
pub fn LockedFolder.make_folders(self, name: Str) { @folder.make_folders(name, mode: 0o770) }

pub fn LockedFolder.save(self, name: Str, contents: [u8]) {
  @folder.save(name, contents, mode: 0o660)
}
