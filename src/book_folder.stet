// Saves a book's pages in a folder of their own.
import io
import ./sheet { Page }

pub type NotEmpty {}

// Makes the folder if it's missing. If a page can't be saved, those before it are removed.
pub fn save(folder: Path, pages: [Page]) {
  // A path can come to mean another folder, so it's looked up once, and never used again.
  claim io.Folder.open_or_create.calls.size <= 1
  claim never uses files except [
    io.Folder.open_or_create,
    io.Folder.lock,
    io.Folder.list_names,
    io.Folder.save_new,
    io.Folder.remove,
  ]

  // Nothing is saved or removed unless that folder was found empty.
  claim before io.Folder.save_new(opened) { io.Folder.list_names(opened, "") returned [] }
  claim before io.Folder.remove(opened) { io.Folder.list_names(opened, "") returned [] }

  // It only succeeds if every page was saved, and was still there at the end.
  claim if succeeds {
    pages.all(page => io.Folder.save_new(_, name_of(page), page.svg.bytes) returned _)
  }

  claim if succeeds {
    last io.Folder.list_names returned names and pages.all(page => names.has(name_of(page)))
  }

  io.make_folders(folder)

  // Without this, two runs could both find the folder empty.
  _lock = io.lock("{folder}/")
  if not io.list_names(folder).is_empty() { fail NotEmpty {} }

  for index, page in pages {
    io.save_new(path_of(folder, page), page.svg) catch e {
      // A save can fail after it has made its file. One that was there already is someone else's.
      remove(folder, if e.reason is :exists { pages[..index] } else { pages[..=index] })
      fail e
    }
  }
}

fn remove(folder: Path, pages: [Page]) {
  for page in pages {
    io.remove(path_of(folder, page)) catch e { Log.line("kites: a page may be left: {e}") }
  }
}

fn path_of(folder: Path, page: Page) -> Path { "{folder}/{name_of(page)}" }

fn name_of(page: Page) -> Text { "page-{page.number.zero_pad(3)}.svg" }
