// Saves a book's pages in a folder of their own.
import io
import ./page { Page }

// Has the first name in the folder, which may look empty if all that it holds is hidden.
pub data NotEmpty { first_name: Text }

// Makes the folder if it's missing. If the book can't be saved whole, its pages are removed.
pub fn save(path: Path, pages: [Page]) {
  // A path can come to mean another folder, so it's looked up once, and never used again.
  claim io.Folder.open_or_create.calls.size <= 1
  claim never uses files except [
    io.Folder.open_or_create,
    io.Folder.lock,
    io.Folder.list_names,
    io.Folder.save_new,
    io.Folder.remove,
  ]

  // Nothing is saved or removed unless that folder was found empty.
  claim before io.Folder.save_new(folder) { io.Folder.list_names(folder, "") returned [] }
  claim before io.Folder.remove(folder) { io.Folder.list_names(folder, "") returned [] }

  // It only succeeds if every page was saved, and was still there at the end.
  claim if succeeds {
    pages.all(page => io.Folder.save_new(_, name_of(page), page.svg.bytes) returned _)
  }

  claim if succeeds {
    last io.Folder.list_names returned names and pages.all(page => names.has(name_of(page)))
  }

  folder = io.Folder.open_or_create(path)

  // Without this, two runs could both find the folder empty.
  _lock = folder.lock()
  if folder.list_names().first() is some(first_name) { fail NotEmpty { first_name } }

  var our_files = List<Text>()
  save_pages(folder, pages, edit our_files) catch e {
    clean_up(folder, our_files)
    fail e
  }
}

// Adds the name of each file that it may have made to `our_files`, even if it then fails.
fn save_pages(folder: io.Folder, pages: [Page], edit our_files: List<Text>) {
  for page in pages {
    folder.save_new(name_of(page), page.svg) catch e {
      // A save can fail after it has made its file.
      if not is_name_taken(e) { our_files.push(name_of(page)) }
      fail e
    }

    our_files.push(name_of(page))
  }

  confirm_saved(folder, pages)
}

// Whether a save failed because the name is someone else's. An open folder doesn't wait for another
// program that's partway through saving that name, and fails with :busy.
fn is_name_taken(failure: io.Error) -> Bool { failure.reason is :exists | :busy }

// Pages can be removed while later ones are saved, as when `rm -r` is partway through the folder.
fn confirm_saved(folder: io.Folder, pages: [Page]) {
  names = folder.list_names()
  for page in pages {
    if not names.has(name_of(page)) { fail folder.error(name_of(page), :missing) }
  }
}

// Removes as many of the files as it can, and only logs a failure, so that the save's is reported.
fn clean_up(folder: io.Folder, names: [Text]) {
  for name in names {
    folder.remove(name) catch e { Log.line("kites: a page may be left: {e}") }
  }
}

fn name_of(page: Page) -> Text { "page-{page.number.zero_pad(3)}.svg" }
