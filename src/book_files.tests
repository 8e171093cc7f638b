import system { FakeDisk }

with Fs, Disk, FileInfo, FileControl = FakeDisk.new()

test "a book that changes while it's read is in doubt" {
  io.save("book.xml", "书".repeat(usual_window_size))
  book = BookFile.open("book.xml")
  expect book.check_unchanged() succeeds

  io.open_to_write("book.xml").resize(3)
  expect book.check_unchanged() fails Doubt {}
  expect book.read(0, 6) fails Doubt {}
}
