// Reads a long book from its file, a piece at a time. Whatever goes wrong is a Doubt.
import io
import ./problems { Doubt }

// This is small enough to stay in a core's own cache.
const usual_window_size = 128 * 1024

// `stat` is from when it was opened.
pub data BookFile { stat: io.Stat, file: io.File, size: Size, window_size: Size }
  where window_size > 0

// Fails for a short book, and for one in a pipe, which it leaves unopened.
pub fn BookFile.open(path: Path) -> BookFile {
  {
    stat = io.stat(path) else fail Doubt {}
    if stat.kind is not :file or stat.size <= 2 * usual_window_size { fail Doubt {} }
    BookFile { stat, file: io.open(path), size: stat.size, window_size: usual_window_size }
  } catch io.Error(_) {
    fail Doubt {}
  }
}

pub fn BookFile.check_unchanged(self) {
  now = @file.stat() catch _ { fail Doubt {} }
  if now != @stat { fail Doubt {} }
}

pub fn BookFile.read_into(self, at: Size, edit bytes: [u8]) {
  count = @file.read_at(at, edit bytes) catch _ { fail Doubt {} }
  if count < bytes.size { fail Doubt {} }
}

// Returns at most `size` bytes.
pub fn BookFile.read(self, at: Size, size: Size) -> List<u8> {
  if at > @size { fail Doubt {} }
  var bytes = List.filled(min(size, @size - at), u8(0))
  @read_into(at, edit bytes)
  bytes
}
