// Runs the command to make a single sheet, and to print or save it.
import server/scenarios {
  CommandResult, check_all_or_nothing, read_file, run_command, start_command,
}
import ./grade { Grade }
import ./main { refusal, with_tool }
import ./maker
import ./sheet

// Returns the options that would make a sheet again, with the values that a reader finds on it.
fn options_on(page: Str) -> List<(Text, Text)> {
  level = Grade.all.first_where(level => page.contains(">{level.label}<")) else panic("no grade")
  (before, some(after)) = page.cut_text(", seed ") else panic("no seed")
  size = before.words().last() else panic("no size")
  [("--grade", level.name), ("--size", size), ("--seed", after.cut('<').0)]
}

test "it prints the puzzle that the seed makes" with scenarios {
  expected = sheet.draw(maker.make(7, :breezy, 3), 3, :corner)
  with_tool(() => {
    expect run_command("--seed 3") == CommandResult { stdout: expected }
  })
}

test "any 64-bit integer is a seed" with scenarios {
  seed = each(Int.min_value(), -1, 0, Int.max_value())
  expected = sheet.draw(maker.make(5, :calm, seed), seed, :corner)
  expect expected.contains(", seed {seed}<")
  with_tool(() => {
    expect run_command("-n 5 -s {seed}") == CommandResult { stdout: expected }
  })
}

test "--answer changes the drawing and not the puzzle" with scenarios {
  place = each(sheet.AnswerPlace.all)
  expected = sheet.draw(maker.make(5, :calm, 3), 3, place)
  with_tool(() => {
    expect run_command("-n 5 -s 3 --answer {place}") == CommandResult { stdout: expected }
  })
}

test "--title heads a sheet, which keeps its own heading" with scenarios {
  (name, escaped) =
    each(("Wind & Wings <Île de Ré>", "Wind &amp; Wings &lt;Île de Ré&gt;"), ("-Aloft-", "-Aloft-"))

  with_tool(() => {
    page = run_command("-n 5 -s 3 --title '{name}'").stdout
    expect page.contains(">{escaped}</text>") and page.contains(">Untangle the Kite Strings</text>")

    // All that's below the head is as it would be without the name.
    plain = run_command("-n 5 -s 3").stdout
    expect page.cut_text("<g id=\"puzzle\"").1 == plain.cut_text("<g id=\"puzzle\"").1
  })
}

test "a name goes above the heading, which closes up to make room" with scenarios {
  head = """
    <text id="festival" x="370" y="79" font-size="20" font-weight="bold" text-anchor="middle" direction="rtl" xml:space="preserve">2027 חיפה KITE!</text>
    <text x="370" y="114" font-size="30" font-weight="bold" text-anchor="middle">Untangle the Kite Strings</text>
    <text x="370" y="136" font-size="16" text-anchor="middle">Join each kite to its flyer with a string that goes up, down, left and right.</text>
    <text x="370" y="157" font-size="16" text-anchor="middle">Strings never cross, and every square holds exactly one.</text>
    """

  with_tool(() => {
    expect run_command("--size 5 --seed 1 --title '2027 חיפה KITE!'").stdout.contains(head)
  })
}

test "with no seed, each run makes a new puzzle" with scenarios {
  with_tool(() => {
    pages = List.filled_by(10, _ => run_command("-g calm").stdout)
    drawings = pages.map(page => "{page.cut_text(", seed ").0}")

    // Two of the ten can be the same by chance.
    expect Set.of(drawings).size >= 9
  })
}

test "a random puzzle can be made again from the seed on its sheet" with scenarios {
  with_tool(() => {
    first = run_command("-g calm").stdout
    seed = (first.cut_text(", seed ").1 else panic("the sheet has no seed")).cut('<').0
    expect seed.to_int() is some(number) and 0 <= number < 1_000_000
    expect run_command("-g calm -s {seed}").stdout == first
  })
}

test "any sheet can be made again by doing as --help says" with scenarios {
  set_time_limit(120s)
  level = each(Grade.all)
  with_tool(() => {
    usage = run_command("--help").stdout
    help = usage.lines().first_where(line => line.contains("-s, --seed")) else panic("no --seed")
    for size in level.smallest..=level.largest {
      page = run_command("-g {level} -n {size}").stdout
      named = options_on(page).filter(((option, _)) => help.contains(option))
      again = run_command(named.map(((option, value)) => "{option} {value}").join(" "))
      expect again == CommandResult { stdout: page }
    }
  })
}

test "it saves what it would print" with scenarios {
  with_tool(() => {
    expect run_command("-n 5 -s 1 -o old.svg") == CommandResult {}
    expect read_file("old.svg") == run_command("-n 5 -s 1").stdout
  })
}

test "a file that can't be saved is reported" with scenarios {
  with_tool(() => {
    expect refusal("-n 5 -o missing/a.svg", exit_code: 1)
      == "kites: \"missing/a.svg\": no such file or folder\n"
  })
}

test "whatever fails, a saved file is the old one or the whole sheet" with scenarios {
  set_time_limit(120s)
  file = each("old.svg", "new.svg")
  with_tool(() => check_all_or_nothing("-n 5 -s 1 -o {file}"))
}

test "a reader that goes away ends it quietly" with scenarios {
  with_tool(() => {
    process = start_command("-n 5 -s 1")
    process.close_output()
    expect process.wait_for_exit(1m) == 141 and process.stderr() == ""
  })
}
