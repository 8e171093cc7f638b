// Puts a book on a test's disk.
import io
import ./checker { BookFile }

pub fn book_file(source: [u8], window_size: Size) -> BookFile {
  io.save("book.xml", source, durable: false) catch _ { panic("the fake disk failed") }
  file = io.open("book.xml") catch _ { panic("the fake disk failed") }
  BookFile { file, size: source.size, window_size }
}
