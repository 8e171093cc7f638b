// cut-samples BOOK STORES OUT
import cli
import file_details
import io
import system
import tasks
import ./book_files { BookFile }
import ./checker
import ./cutting { Cut, giveaways, is_long_enough, plan }
import ./excerpts
import ./failures { Failure, failure, refusal }
import ./objections { check_chapters, check_quotes }
import ./problems { Doubt, InvalidBook }
import ./reports
import ./saving
import ./scanner { Book }
import ./stores { Store }
import ./verdicts { Acceptance, Verdict }

// Cuts a free sample from a book for each store, and prints each sample's count.
data Options {
  book: cli.File,  // the book, as XML in UTF-8
  // a JSON list of {name, limit, percent, chapters, closing, punctuation, notes, guides}
  stores: cli.File,
  out: cli.File,  // the folder that gets a NAME.xml for each store
}

Options is cli.Cli { book as "BOOK", stores as "STORES", out as "OUT" }

fn sample_path(options: Options, store: Store) -> Path {
  "{options.out.path()}/{store.file_name()}"
}

// Only `save` writes files, so its claim covers every sample.
claim never uses saving.save_all except [save]

claim never uses files except [
  files.read,
  file_details.make_folder,
  io.make_folders,
  io.Folder.open_to_edit,
  io.remove_folder_if_empty,
  saving.save_all,
]

fn save<E>(options: Options, cuts: [Cut], confirm_book: concurrent fn() fails E) {
  // Nothing is saved until each sample's path has been found to be neither input.
  claim before saving.save_all {
    every cut in cuts {
      path = sample_path(options, cut.store)
      io.is_same_file(path, options.book.path()) returned false
        and io.is_same_file(path, options.stores.path()) returned false
    }
  }

  // One new folder can be removed again if the book is bad. Those above it have to wait.
  file_details.make_folder(options.out.path(), 0o777, durable: false) catch e {
    if e.reason is not :exists { confirm_book() }
  }

  io.make_folders(options.out.path())
  for cut in cuts {
    path = sample_path(options, cut.store)
    if io.is_same_file(path, options.book.path()) or io.is_same_file(path, options.stores.path()) {
      fail failure(:bad_input, "{cut.store.name}: its sample would overwrite an input")
    }
  }

  folder = io.Folder.open_to_edit(options.out.path())
  names = cuts.map(cut => cut.store.file_name())
  saving.save_all(folder, names, i => cuts[i].sample(), confirm_book)
}

fn read(file: cli.File) -> List<u8> {
  io.read(file.path()) catch e { fail failure(:bad_input, "{e}") }
}

// Returns the report. No sample takes its name until `confirm_book` has returned.
fn cut_and_save<E>(
  options: Options,
  book: Book,
  all_stores: [Store],
  confirm_book: concurrent fn() fails E,
) -> Text {
  proved require is_long_enough(book, all_stores)
  claim before save { check_chapters returned _ and check_quotes returned _ }
  claim before giveaways { save returned _ }

  check_chapters(options.book.text(), book, all_stores)
  warnings = check_quotes(options.book.text(), book, all_stores)
  {
    cuts = plan(book, all_stores)
    save(options, cuts, confirm_book) catch io.Error(e) { fail failure(:lost_output, "{e}") }
    tell(warnings)  // Any sooner, the book might yet be refused, or be scanned again.
    for name in giveaways(book, cuts) {
      tell(["{name}: warning: this sample reaches the book's last sentence"])
    }

    reports.table_of(cuts)
  } catch Failure(e) {
    fail Failure { ..e, messages: warnings + e.messages }
  }
}

fn tell(messages: [Text]) {
  for message in messages { Log.line("cut-samples: {system.unquoted_line(message)}") }
}

// This serves for any book, and says what's wrong with a bad one.
fn cut_whole(options: Options, all_stores: [Store]) -> Text {
  text = read(options.book)
  book = scanner.scan(text) catch e { fail refusal(options.book.text(), text, e) }
  cut_and_save(options, book, all_stores, () => {})
}

// This is far quicker for a long book. If it fails with a Doubt, it has left nothing behind.
fn cut_while_checking(options: Options, all_stores: [Store]) -> Text {
  // Only a whole scan finds the book's size.
  if stores.any_has_percent(all_stores) { fail Doubt {} }
  file = BookFile.open(options.book.path())
  had_folder = io.exists(options.out.path()) catch _ { fail Doubt {} }
  with Verdict = Acceptance() {
    tasks.all(
      () => Verdict.accept(checker.check(file)),
      () => cut_excerpt(options, file, all_stores),
    ).1 catch Doubt(doubt) {
      // If this fails, what's wrong with the book is still the thing to report.
      if not had_folder {
        _ = io.remove_folder_if_empty(options.out.path()) catch _ { false }
      }

      fail doubt
    }
  }
}

fn cut_excerpt(options: Options, file: BookFile, all_stores: [Store]) -> Text {
  proved require not stores.any_has_percent(all_stores)

  _ = tasks.sleep(0s)  // This lets the check start the other cores.
  var text = List<u8>()
  book = {
    excerpts.read(file, all_stores, edit text, verdicts.locate_note).finish(text)
  } catch InvalidBook(_) {
    fail Doubt {}
  }

  cut_and_save(options, book, all_stores, () => confirm(file)) catch Failure(e) {
    confirm(file)  // A bad book is reported ahead of any other failure.
    fail e
  }
}

fn confirm(file: BookFile) {
  verdicts.wait()
  file.check_unchanged()
}

fn run(options: Options) {
  all_stores = stores.parse(read(options.stores)) catch stores.InvalidStores(e) {
    fail failure(:bad_input, "{options.stores.text()}: {e.message}")
  }

  lines = cut_while_checking(options, all_stores) catch Doubt(_) { cut_whole(options, all_stores) }
  io.write_stdout(lines) catch e { fail failure(:lost_output, "{e}") }
}

fn main() -> u8 {
  options = cli.read<Options>("cut-samples") catch e { return cli.report(e) }
  run(options) catch e {
    tell(e.messages)
    return e.cause.exit_code
  }

  0
}
