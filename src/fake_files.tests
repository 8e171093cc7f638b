// Puts a book on a test's disk.
import io
import ./book_files { BookFile }

pub fn book_file(source: [u8], window_size: Size) -> BookFile {
  {
    io.save("book.xml", source, durable: false)
    file = io.open("book.xml")
    BookFile { stat: file.stat(), file, size: source.size, window_size }
  } catch _ {
    panic("the fake disk failed")
  }
}
