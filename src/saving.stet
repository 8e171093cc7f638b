// Saves many files in one folder. They're written and synced side by side, since most of that time
// is spent waiting for the disk, and then take their names in order.
import file_changes { SaveOptions }
import io
import system { FileId, FsError }
import tasks { Notify }

// Each file that's being saved holds a descriptor or two.
const most_at_once = 64

// Pieces shorter than this are gathered, and longer ones are written from where they are.
const gathered_size = 16 * 1024

// Counts the files that have taken their names.
shared port Saved = Progress { count, add_one }

type Progress { saved: Size = 0 }

fn Progress.count(self) -> Size { @saved }

fn Progress.add_one(edit self, turns: Notify) {
  @saved += 1
  turns.derive(@saved).wake_all()
}

// Replaces each named file with the pieces that `pieces_of` returns for its index. If one can't be
// saved, those before it still are, and those after it keep their old contents. They all do if
// `approve` fails, which is called once the first has been written.
pub fn save_all<E>(
  folder: io.Folder,
  names: [Text],
  pieces_of: concurrent fn(Size) -> List<[u8]>,
  approve: concurrent fn() fails E,
) {
  turns = Notify.new()
  with Saved = Progress {} {
    _ = tasks.map_index(names.size, max_tasks: most_at_once, i => {
      if tasks.is_canceled() { fail folder.error(names[i], :canceled) }
      save_in_turn(folder, names[i], pieces_of(i), () => {
        if i == 0 { approve() }
        if not turns.derive(i).wait_until(forever, () => Saved.count() == i) {
          fail folder.error(names[i], :canceled)
        }
      })

      Saved.add_one(turns)
    }) catch e {
      folder.sync()
      fail e
    }
  }

  folder.sync()
}

fn save_in_turn<E>(
  folder: io.Folder,
  name: Str,
  pieces: [[u8]],
  wait_for_turn: fn() fails E | io.Error,
) {
  file_changes.with_uncommitted_file_in(folder, name, SaveOptions { mode: 0o666 }, draft => {
    write_durably(draft.file, pieces) catch reason { fail folder.error(name, reason) }
    wait_for_turn()
    draft.commit_unsynced()  // The caller syncs the folder, once for all the names.
  }) catch e {
    wait_for_turn()  // A failure cancels the other saves, so let the earlier ones finish.
    fail e
  }
}

fn write_durably(file: FileId, pieces: [[u8]]) {
  var gathered = List<u8>(), at: Size = 0
  for piece in pieces {
    if gathered.size + piece.size < gathered_size {
      gathered.extend(piece)
      continue
    }

    file.write_at(at, gathered)
    file.write_at(at + gathered.size, piece)
    at += gathered.size + piece.size
    gathered.clear()
  }

  file.write_at(at, replace(edit gathered, []))  // This frees it before the wait.
  match Disk.sync_yielding(file, true) {
    :done => {}
    :failed(reason) => fail reason
    :canceled | :timed_out | :malformed => fail FsError.canceled
  }
}
