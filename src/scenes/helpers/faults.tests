// Files that can't be read, which the simulated disk doesn't have. A fault follows its file's
// inode.
import sim
import system { At, OpenFile }
import tasks
import ./machine { DiskKind, give_own_disk, main_on, metadata_of, with_program }

pub type Fault =
  | lease                // Another program holds one, and won't give it up.
  | read_error(at: Int)  // A read fails if it reaches this offset.
  | hanging_read         // It takes half a minute to fail.
  | stat_error

pub shared port Faults = FaultList { add, clear, of }

pub data FaultList { by_inode: Map<Int, Fault> = Map() }

fn FaultList.add(edit self, inode: Int, fault: Fault) { @by_inode[inode] = fault }

fn FaultList.clear(edit self) { @by_inode = Map() }

fn FaultList.of(self, inode: Int) -> Fault? { @by_inode.get(inode) }

// Pictures is on another disk, and `spoil` works.
pub fn with_faulty_disk(kind: DiskKind, scene: fn()) {
  with_program(
    () => with FileInfo = FaultyDisk {}, Disk = FaultyDisk {} { main_on(kind) },
    () => {
      give_own_disk("Pictures")
      scene()
    },
  )
}

// The program can't read this file from now on, wherever it's moved, until `Faults.clear()`.
pub fn spoil(path: Path, fault: Fault) { Faults.add(metadata_of(path).inode, fault) }

fn fault_of(file: OpenFile) -> Fault? {
  :ok(metadata) = FileInfo.stat_of(file) else return none
  Faults.of(metadata.inode)
}

fn fault_at(at: At) -> Fault? {
  :ok(metadata) = FileInfo.stat(at, false) else return none
  Faults.of(metadata.inode)
}

fn is_bad_before(file: OpenFile, end: Int) -> Bool {
  fault_of(file) is some(:read_error(at)) and at < end
}

// As a real open does, this waits for a lease unless its task is out of time.
fn runs_into_lease(at: At) -> Bool {
  if fault_at(at) != :lease { return false }
  if not tasks.is_canceled() { sim.block_core(1m) }
  true
}

data FaultyDisk {}

FaultyDisk is Disk {
  fn open(self, at: At, mode: system.OpenMode, access: system.FileAccess) -> Disk.open {
    if runs_into_lease(at) { :failed(:busy) } else { Disk.open(at, mode, access) }
  }

  fn read_at_yielding(self, file: OpenFile, at: Int, edit into: [u8]) -> Disk.read_at_yielding {
    if fault_of(file) == :hanging_read {
      return if tasks.sleep(29s) is :woke { :failed(:other) } else { :timed_out }
    }

    if is_bad_before(file, at + into.size) { return :failed(:other) }
    Disk.read_at_yielding(file, at, edit into)
  }

  fn copy_range(
    self,
    from: OpenFile,
    at: Int,
    to: OpenFile,
    to_at: Int,
    count: Int,
  ) -> Disk.copy_range {
    if is_bad_before(from, at + count) { return :failed(:other) }
    Disk.copy_range(from, at, to, to_at, count)
  }

  forward open_like, open_to_change, open_above, save_target, draft, draft_in_turn, draft_like
  forward create_to_replace, publish, read_at, write_at, sync, sync_yielding, resize, reserve
  forward truncate_and_reopen, size, stat_file, lock, is_locked, sync_parent, unlink, keep_open
  forward free_space, close, real_path
}

FaultyDisk is FileInfo {
  fn stat(self, at: At, follow: Bool) -> FileInfo.stat {
    if fault_at(at) == :stat_error { :failed(:other) } else { FileInfo.stat(at, follow) }
  }

  fn has_writer_in(self, folder: OpenFile, name: [u8]) -> FileInfo.has_writer_in {
    if runs_into_lease(:below(folder.id(), name)) { return :failed(:busy) }
    FileInfo.has_writer_in(folder, name)
  }

  forward stat_of, id_of, open_parent, read_folder, read_names, read_link_in, disk_space
  forward get_attribute, read_attributes, check_access, real_path_of, take_cause, forget_causes
  forward are_new_files_private
}
