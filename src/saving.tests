import sim
import system { FakeDisk }

const names: List<Text> = ["a", "b", "c"]

fn disk_with_old_files() -> FakeDisk {
  var disk = FakeDisk.new()
  for name in names { disk.files["out/{name}"] = "old".bytes }
  disk
}

with Fs, Disk, FileInfo, FileControl = disk_with_old_files()

fn contents() -> Text {
  names.map(name => (Fs.files.get("out/{name}") else []).utf8_lossy()).join(" ")
}

fn save_new() {
  save_all(io.Folder.open_to_edit("out"), names, _ => ["n".bytes, "ew".bytes], () => {})
}

test "whatever fails and however the saves overlap, the new files come before the old" {
  simulate(() => {
    save_new() catch _ {}
  })

  expect contents() is "old old old" | "new old old" | "new new old" | "new new new"
}

test "files that were saved survive a power cut" (lost: u8) {
  save_new()
  Disk.restart(lost % 9)
  expect contents() == "new new new"
}

test "short and long pieces stay in order" {
  long = "长".repeat(gathered_size)
  save_all(
    io.Folder.open_to_edit("out"),
    ["a"],
    _ => ["<".bytes, long.bytes, "|".bytes, long.bytes, ">".bytes],
    () => {},
  )
  expect io.read_text("out/a") == "<{long}|{long}>"
}

test "a file holds all its pieces, whatever their sizes" (choices: [u8; 6]) {
  sizes = [0, 1, gathered_size / 2, gathered_size - 1, gathered_size, gathered_size + 1]
  pieces = List.filled_by(choices.size, i => List.filled(sizes[choices[i] % 6], u8(i)))
  save_all(io.Folder.open_to_edit("out"), ["a"], _ => pieces.map(piece => piece[..]), () => {})
  expect io.read("out/a") == pieces.flat_map(piece => piece)
}

data Refusal {}

test "however late a refusal comes, and whatever else fails, no file is replaced" {
  simulate(() => {
    save_all(
      io.Folder.open_to_edit("out"),
      names,
      _ => ["new".bytes],
      () => {
        _ = tasks.sleep(1s * Sim.below(3))
        fail Refusal {}
      },
    ) catch _ {}
  })

  expect contents() == "old old old"
}

fn refuse_soon() {
  _ = tasks.sleep(1ms)
  fail Refusal {}
}

// The runtime would complain of it on standard error, beside the refusal.
test "no save is started after a refusal has canceled the task" {
  folder = io.Folder.open_to_edit("out")
  expect tasks.all(refuse_soon, () => {
    _ = tasks.sleep(1s)
    save_all(folder, names, _ => panic("a save was started"), () => {})
  }) fails Refusal {}
}
