// Runs the command to save a book, in a folder that's in use, that fills up or that others change.
import file_details
import io
import sim
import server/scenarios { CommandResult, check_concurrent, main_host, run_command, write_file }
import ./main { files_in, refusal, with_tool }

const small_book = "--book 2xcalm:5 -s 1"

// What a name in a folder may be.
type EntryKind = file | folder | broken_link

// What a run may find at the path `book`.
type FolderState = missing | empty | link | used

// What someone else may do to the folder `book`. After a move, the folder is named `old`.
table Meddling      | is_move: Bool {
  rename            | true
  replace           | true
  replace_with_book | true
  relink            | true
  remove            | false
  remove_for_book   | false
  clear             | false
}

fn Meddling.prepare(self) {
  main_host().run_function(() => {
    io.make_folders(if self is :relink { "old" } else { "book" })
    if self is :relink { file_details.make_symlink("old", "book") }
  })
}

fn Meddling.carry_out(self) {
  main_host().run_function(() => match self {
    :rename | :replace | :replace_with_book => io.rename("book", "old")
    :relink => io.remove("book")
    :remove | :remove_for_book => io.remove_tree("book")

    // `rm -r` only gets this far if a page is saved just before it removes the folder itself.
    :clear => for name in io.list_names("book") { io.remove("book/{name}") }
  })

  match self {
    :replace => main_host().run_function(() => io.make_folders("book"))
    :replace_with_book | :remove_for_book => {
      expect run_command("--book calm:5 -s 2 -o book").exit_code == 0
    }
    :relink => {
      expect run_command("--book calm:5 -s 2 --first-page 50 -o other").exit_code == 0
      main_host().run_function(() => file_details.make_symlink("other", "book"))
    }
    :rename | :remove | :clear => {}
  }
}

// Saves the small book in `book`, and calls `meanwhile` just before one of its file operations. The
// test runs once for each operation. There's no second result if the run ended before it got there.
fn save_interrupted<T>(meanwhile: concurrent fn() -> T) -> (CommandResult, T?) {
  more_than_needed = 50
  operation = each(1..=more_than_needed)
  (done, seen) = sim.pause_at_file_operation(
    operation,
    1m,
    () => run_command("{small_book} -o book"),
    _ => meanwhile(),
  )

  // If a run ever gets this far, its later operations are being left out.
  if operation == more_than_needed { expect seen is none }
  (done, seen)
}

test "however a folder's path is written, the run does the same" with scenarios {
  set_time_limit(120s)
  spelling = each("book/.", "book/", "book/./", "book/./.", "./book//.", "/here/book/.")
  state = each(FolderState.all)
  var outcomes = List<(CommandResult, Map<Text, Text>)>()
  with_tool(() => {
    for path in ["book", spelling] {
      main_host().run_function(() => {
        io.remove_tree("book")
        io.remove_tree("real")
        if state is not :missing {
          io.make_folders(if state is :link { "real" } else { "book" })
        }

        if state is :link { file_details.make_symlink("real", "book") }
        if state is :used { io.save("book/notes.txt", "old") }
      })

      outcomes.push((run_command("--book calm --seed 1 --out {path}"), files_in("book")))
    }
  })

  expect outcomes[1] == outcomes[0]
  if state is not :used {
    expect outcomes[1].0
      == CommandResult { stdout: "1. calm, size 6, seed 1, detours 3, page 1, answer on page 2\n" }
  }
}

test "a book can't be saved in a file, such as an earlier sheet" with scenarios {
  set_time_limit(120s)
  with_tool(() => {
    expect run_command("--grade stormy --size 10 --seed 1 --answer full --out answer.svg")
      == CommandResult {}
    for file in ["answer.svg", "old.svg"] {
      expect refusal("--book calm --seed 1 --out {file}", exit_code: 1).contains(file)
    }
  })
}

test "a second book is refused, and the first is left untouched" with scenarios {
  with_tool(() => {
    expect run_command("--book 2xcalm:5 --seed 9 --out book").exit_code == 0
    expect refusal("--book calm --seed 1 --out book", exit_code: 1)
      == "kites: the --out folder must be empty, so that two books never mix, but it holds page-001.svg\n"
  })
}

test "whatever a folder holds, the refusal names the first of it and no more" with scenarios {
  set_time_limit(120s)
  left_by_a_killed_run = ".page-004.svg.9515c57b9738dea7.saving~"
  in_order = [
    "#draft",
    ".DS_Store",
    left_by_a_killed_run,
    "Proofs for Friday",
    "notes.txt",
    "page-001.svg",
    "עותק",
  ]

  // Each name is tried as the first in the folder, with every mix of those that sort after it.
  first = each(0..in_order.size)
  var held: List<Text> = [in_order[first]]
  for name in in_order[first + 1..] {
    if each(false, true) { held.push(name) }
  }

  kind = each(EntryKind.all)
  with_tool(() => {
    main_host().run_function(() => {
      io.make_folders("book")
      for name in held {
        match kind {
          :file => io.save("book/{name}", "old")
          :folder => io.make_folders("book/{name}")
          :broken_link => file_details.make_symlink("nowhere", "book/{name}")
        }
      }
    })

    message = refusal("--book calm:5 --seed 1 --out book", exit_code: 1)
    expect message.contains("must be empty")
    expect held.filter(name => message.contains(name)) == [held[0]]
  })
}

test "if the disk fills up partway, no pages are left and no contents are printed" with scenarios {
  with_tool(() => {
    // There's room for the first page.
    main_host().edit_disk(disk => { disk.free_bytes = 20_000 })
    failed = run_command("--book 3xcalm:5 -s 1 -o book")
    expect failed.exit_code == 1 and failed.stdout == "" and failed.stderr.contains("page-002.svg")
    expect files_in("book").is_empty()
  })
}

test "two books that are saved at once don't mix, even with different page numbers" with scenarios {
  set_time_limit(120s)
  with_tool(() => {
    check_concurrent("--book calm:5 -s 1 -o book", "--book calm:5 -s 2 --first-page 5 -o book")
  })
}

test "a run keeps to its own folder, whatever is done to that and whenever" with scenarios {
  set_time_limit(120s)
  meddling = each(Meddling.all)
  with_tool(() => {
    success = run_command("{small_book} -o alone")
    whole = files_in("alone")
    meddling.prepare()
    (done, seen) = save_interrupted(() => {
      before = files_in("book")
      meddling.carry_out()
      (before, files_in("book"))
    })

    (saved_so_far, theirs) = seen else return
    is_failure = done.exit_code == 1 and done.stdout == ""
    if saved_so_far.is_empty() and files_in("old").is_empty() {
      // It may not have come to its folder yet, and then it takes `book` as it finds it.
      expect if is_failure {
        files_in("book") == theirs
      } else {
        done == success and theirs.is_empty() and files_in("book") == whole
      }
    } else {
      expect files_in("book") == theirs
      if meddling.is_move {
        expect done == success and files_in("old") == whole
      } else {
        // A book that's whole may be removed just after the run has last looked at it.
        expect is_failure or (done == success and saved_so_far == whole)
      }
    }
  })
}

test "a file that someone else saves under a page's name is never removed" with scenarios {
  set_time_limit(120s)
  with_tool(() => {
    main_host().run_function(() => io.make_folders("book"))
    (done, is_theirs) = save_interrupted(() => {
      is_free = not files_in("book").has("page-002.svg")
      if is_free { write_file("book/page-002.svg", "theirs") }
      is_free
    })

    if is_theirs == true {
      expect done.exit_code == 1 and done.stdout == ""
      expect files_in("book") == Map.of_pairs([("page-002.svg", "theirs")])
    }
  })
}
