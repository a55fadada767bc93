// Saves a book's pages in a folder of their own.
import io
import ./sheet { Page }

pub type NotEmpty {}

// Makes the folder if it's missing. If a page can't be saved, those before it are removed.
pub fn save(folder: Path, pages: [Page]) {
  // Nothing is saved or removed unless the folder was found empty.
  claim before io.save_new(_, _, _) { io.list_names(folder) returned [] }
  claim before io.remove(_, _) { io.list_names(folder) returned [] }

  io.make_folders(folder)

  // Without this, two runs could both find the folder empty.
  _lock = io.lock("{folder}/")
  if not io.list_names(folder).is_empty() { fail NotEmpty {} }

  for index, page in pages {
    io.save_new(path_of(folder, page), page.svg) catch e {
      // A save can fail after it has made its file. One that was there already is someone else's.
      remove(folder, if e.reason is :exists { pages[..index] } else { pages[..=index] })
      fail e
    }
  }
}

fn remove(folder: Path, pages: [Page]) {
  for page in pages {
    io.remove(path_of(folder, page)) catch e { Log.line("kites: a page may be left: {e}") }
  }
}

fn path_of(folder: Path, page: Page) -> Path { "{folder}/page-{page.number.zero_pad(3)}.svg" }
