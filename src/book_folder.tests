import system { FakeDisk }

with Fs, Disk, FileInfo, FileControl = FakeDisk.new()

fn three_pages() -> List<Page> {
  [9, 10, 100].map(number => Page { number, svg: "page {number}" })
}

test "pages are saved under three digits, in a folder that's missing or empty" {
  if each(false, true) { io.make_folders("fair/book") }
  save("fair/book", three_pages())
  expect io.list_names("fair/book") == ["page-009.svg", "page-010.svg", "page-100.svg"]
  expect io.read_text("fair/book/page-010.svg") == "page 10"
}

test "a folder that holds anything is left untouched" {
  name = each("page-009.svg", "page-500.svg", ".hidden", "drafts/old.txt")
  Fs.files["book/{name}"] = copy "old".bytes
  before = Fs.files
  (top_name, _) = name.cut('/')
  expect save("book", three_pages()) fails NotEmpty { first_name: top_name }
  expect Fs.files == before
}

test "an empty folder inside it counts too" {
  io.make_folders("book/drafts")
  expect save("book", three_pages()) fails NotEmpty { first_name: "drafts" }
}

test "a disk that fills up partway leaves no pages" {
  Fs.free_bytes = each(0, 6, 13, 20)
  expect save("book", three_pages()) fails io.Error { reason: :full, .. }
  expect io.list_names("book").is_empty()
}

test "whichever change to the disk fails, all the pages are saved or none" {
  io.make_folders("book")
  Fs.failing_changes = [each(0..25)]
  is_saved = {
    save("book", three_pages())
    true
  } catch _ {
    false
  }

  expect io.list_names("book").size == if is_saved { 3 } else { 0 }
}
