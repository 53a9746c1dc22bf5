// These tests run the real main on a simulated machine, where waiting takes no time.
import io
import random
import sim
import extra/tui
import server/scenarios {
  HostProcess, becomes_true, main_host, move_clock, power_loss, read_file, remove_file, run_command,
  set_disk_fault, start_command, wait, write_file,
}
import ./samples { example_layout, small_layout }

fn with_line(scene: fn()) {
  scenarios.run(main, autostart: false, files: [("a/line.json", small_layout)], scene)
}

fn with_example_line(scene: fn()) {
  with_line(() => {
    write_file("a/line.json", example_layout.replace("Shirt line A", "Test line"))
    scene()
  })
}

fn screen(board: HostProcess) -> Text {
  var pane = tui.Pane.new(80, 24, 0)
  _ = pane.push(board.terminal_output().bytes)
  pane.frame(0).text()
}

fn pile_of(board: HostProcess, operator: Str) -> Text {
  screen(board).cut_text(operator).1?.words().first() else panic("{operator} isn't shown")
}

// Types the keys, and waits for the screen to show the text.
fn press(board: HostProcess, keys: Str, expected: Str) {
  board.type_text(keys)
  expect becomes_true(5s, () => screen(board).contains(expected))
}

fn open_board() -> HostProcess {
  board = start_command("a", has_terminal: true)
  press(board, "", "Test line")
  board
}

fn quit(board: HostProcess, exit_code: Int = 0) {
  board.type_text("q")
  expect board.wait_for_exit(5s) == exit_code
}

fn end_shift(board: HostProcess, after: Duration = 24h) {
  move_clock(after)
  press(board, "", "The shift is over")
}

fn is_turned_away() -> Bool {
  run_command("a").stderr.contains("another board is using that folder")
}

fn shift_file(number: Int) -> Text { "a/shift-{number.zero_pad(4)}.json" }

fn contents(path: Str) -> Text { read_file(path) else panic("there's no {path}") }

fn move_folder(from: Str, to: Str) {
  main_host().run_function(() => io.rename("./{from}", "./{to}") catch e { panic("{e}") })
}

fn copy_folder(from: Str, to: Str) {
  names = main_host().run_function(() => io.list_names("./{from}") catch e { panic("{e}") })
  for name in names { write_file("{to}/{name}", contents("{from}/{name}")) }
}

// Moves the folder away, and puts a copy in its place.
fn swap_folder(to: Str = "old") {
  move_folder("a", to)
  copy_folder(to, "a")
}

test "the example in README.md runs as it says, before, during or after the shift" with scenarios {
  with_example_line(() => {
    board = open_board()
    move_clock(each(-2h, 0h, 12h))
    press(board, "101-103b", "Cut 30")
    expect pile_of(board, "Amina") == "30" and pile_of(board, "Dev") == "30"
    press(board, "1-101-1\r", "Amina finished bundle 101 at Hem sleeves")

    press(board, "2-101-2\r", "Bo finished")
    joining = screen(board).lines().first_where(row => row.contains("Grace")) else panic("no row")
    expect joining.contains(" 0 □ ") and joining.contains("OUT OF WORK")
    press(board, "4-101-3\r5-101-4\r6-101-5\r", "Farid finished")
    expect pile_of(board, "Hoa") == "10"

    press(board, "7-101-6\r9-101-7\r10-101-8\r11-101-9\r", "Finished 10 ")
    quit(board)
    again = open_board()
    expect screen(again).contains("Finished 10 ")
    quit(again)
  })
}

test "q quits, and Ctrl-C isn't a success" with scenarios {
  (key, code) = each(("q", 0), ("\x03", 130))
  with_line(() => {
    board = open_board()
    board.type_text(key)
    expect board.wait_for_exit(5s) == code
  })
}

test "a second board on the same folder is turned away" with scenarios {
  with_line(() => {
    first = open_board()
    second = run_command("a")
    expect second.exit_code == 1 and second.stderr.contains("another board is using that folder")
    quit(first)
  })
}

test "a board that can't start says why" with scenarios {
  with_line(() => {
    expect run_command("a").stderr.contains("can't use the terminal")
    write_file("a/line.json", small_layout.replace(`"badge": 2`, `"badge": 1`))
    expect run_command("a").stderr == "sewing-line: line.json: two operators have badge 1\n"
    expect run_command("missing").exit_code == 1
  })
}

test "a scan that was shown survives a kill, a signal or a power cut" with scenarios {
  stop = each("kill", "term", "power")
  with_line(() => {
    board = open_board()
    press(board, "1-5b2-1-2\r", "Ben finished bundle 1")
    match stop {
      "kill" => board.signal(:kill)
      "term" => board.signal(:term)
      else => power_loss()
    }

    _ = board.wait_for_exit(10s)
    again = open_board()
    press(again, "2-1-2\r", "Bundle 1 was already scanned")
    quit(again)
  })
}

test "on a full disk, the board says so and saves when it can" with scenarios {
  with_line(() => {
    board = open_board()
    set_disk_fault(:full)
    press(board, "1-5b", "NOT SAVED")
    set_disk_fault(:ok)
    expect becomes_true(5s, () => not screen(board).contains("NOT SAVED"))
    expect contents(shift_file(1)).contains(`"last":5`)
    quit(board)
  })
}

test "a shift that can't be saved is printed at the end" with scenarios {
  with_line(() => {
    board = open_board()
    set_disk_fault(:full)
    press(board, "1-5b", "NOT SAVED")
    quit(board, exit_code: 1)
    expect board.terminal_output().contains(`"last":5`)
  })
}

test "with no folder, the demo runs a minute a second" with scenarios {
  with_line(() => {
    board = start_command("", has_terminal: true)
    press(board, "", "10:02 · 5h 58m of work left")
    press(board, "my", "moved to Attach collar")
    quit(board)
  })
}

test "n starts the next shift once this one is over, with the bundles that were left"
    with scenarios {
  with_line(() => {
    board = open_board()
    press(board, "1-5b1-1-1\r2-1-2\r3-1-3\r4-1-4\r2-2-2\rn", "Finished 10 ")
    end_shift(board, after: 48h)

    write_file("a/line.json", small_layout.replace("Join", "Set"))
    press(board, "n", "The operations can't change")
    write_file("a/line.json", small_layout.replace("Test line", "Edited line"))
    press(board, "n", "Edited line")
    press(board, "1-2-1\r3-2-3\r", "Cy finished bundle 2")
    expect screen(board).contains("Finished 0 ") and screen(board).contains("Cut 40")
    expect contents(shift_file(1)).contains("Test line")
    expect read_file(shift_file(2)) is not none
    quit(board)
  })
}

test "an undo is saved" with scenarios {
  with_line(() => {
    board = open_board()
    press(board, "1-5b6-9b", "Cut 90")
    press(board, "uy", "Cut 50")
    expect not contents(shift_file(1)).contains(`"last":9`)
    quit(board)
  })
}

test "whatever fails, the shift can be opened again with every entry that was shown as saved"
    with scenarios {
  with_line(() => {
    board = open_board()
    press(board, "1-5b", "Cut 50")
    simulate(() => {
      board.type_text("6-9b")
      wait(1s)
    })

    was_saved = screen(board).contains("Cut 90") and not screen(board).contains("NOT SAVED")
    power_loss()
    again = open_board()
    expect screen(again).contains("Cut 90") or (not was_saved and screen(again).contains("Cut 50"))
    quit(again)
  })
}

test "a restart in the second shift finds its scans, and doesn't count yesterday's shirts again"
    with scenarios {
  with_line(() => {
    board = open_board()
    press(board, "1-2b1-1-1\r2-1-2\r3-1-3\r4-1-4\r1-7r", "Finished 9 ")
    end_shift(board, after: 48h)
    press(board, "n", "Cut 11")
    press(board, "1-7f2-2-2\r", "Ben finished bundle 2")
    power_loss()

    again = open_board()
    expect screen(again).contains("Finished 1 ") and screen(again).contains("Cut 11")
    press(again, "2-2-2\r", "Bundle 2 was already scanned")
    press(again, "1-6r", "left in an earlier shift")
    quit(again)
  })
}

test "the next shift waits until this one is saved" with scenarios {
  with_line(() => {
    board = open_board()
    set_disk_fault(:full)
    press(board, "1-5b", "NOT SAVED")
    end_shift(board, after: 48h)
    press(board, "n", "This shift has to be saved first.")
    set_disk_fault(:ok)
    quit(board)
    expect contents(shift_file(1)).contains(`"last":5`)
  })
}

test "n does nothing during a break" with scenarios {
  with_line(() => {
    board = open_board()
    press(board, "1-5b1-1-1\r2-1-2\r3-1-3\r4-1-4\r", "Finished 10 ")
    move_clock(3h + 10m)
    press(board, "", "on a break")
    press(board, "n2-2-2\r", "Ben finished bundle 2")
    expect screen(board).contains("Finished 10 ") and read_file(shift_file(2)) is none
    quit(board)
  })
}

test "the shift that n began is the one that's found after a restart" with scenarios {
  with_line(() => {
    board = open_board()
    press(board, "1-5b1-1-1\r2-1-2\r3-1-3\r4-1-4\r", "Finished 10 ")
    end_shift(board, after: 48h)
    press(board, "n", "Cut 40")
    power_loss()

    again = open_board()
    press(again, "1-2-1\r2-2-2\r3-2-3\r4-2-4\r", "Di finished bundle 2")
    expect screen(again).contains("Finished 10 ") and screen(again).contains("Cut 40")
    quit(again)
  })
}

test "a ticket with a letter in it is refused, and isn't saved" with scenarios {
  with_line(() => {
    board = open_board()
    press(board, "1-120b1-1O1-1\r", "1-1O1-1: ")
    expect not contents(shift_file(1)).contains(`"scan"`)
    quit(board)
  })
}

fn check_before_start(board: HostProcess) {
  expect screen(board).contains("Cut 30\n Expected 36    On hold 10 ")
  expect pile_of(board, "Amina") == "20"
  press(board, "w", "Due at 08:00       bundles 4 to 6")
  board.type_text("\x1b")
  expect becomes_true(5s, () => not screen(board).contains("Due at"))
}

test "held and expected bundles go on into the next shift, and are there after a restart"
    with scenarios {
  with_example_line(() => {
    board = open_board()
    press(board, "1-3b2h4-6-12-1500e", "Expected 36")
    end_shift(board, after: 10h)
    press(board, "n", "shift starts")
    check_before_start(board)
    power_loss()

    again = open_board()
    check_before_start(again)
    move_clock(14h)
    press(again, "", "Late 36")
    press(again, "4-6b2g", "Bundle 2 released")
    expect screen(again).contains("Cut 66\n──") and pile_of(again, "Amina") == "66"
    quit(again)
  })
}

test "a bundle that was sent back is still to be sewn after a restart, and in the next shift"
    with scenarios {
  with_line(() => {
    board = open_board()
    press(board, "1b1-1-1\r2-1-2\r3-1-3\r\x1b[B1r", "Bundle 1 sent back to Bodies")
    power_loss()

    again = open_board()
    press(again, "3-1-3\r", "Bundle 1 hasn't been scanned at Bodies.")
    end_shift(again, after: 48h)
    press(again, "n4-1-4\r", "Bundle 1 hasn't been scanned at Join.")
    press(again, "2-1-2\r3-1-3\r4-1-4\r", "Finished 10 ")
    expect contents(shift_file(2)).contains(`"scan"`)
    quit(again)
  })
}

test "a backup in the folder is never opened or changed" with scenarios {
  with_example_line(() => {
    var board = open_board()
    press(board, "1-5b1-1-1\r", "Amina finished bundle 1")
    (backup, copies) = (contents(shift_file(1)), [shift_file(20_270_107), shift_file(107)])
    for path in copies { write_file(path, backup) }
    press(board, "1-2-1\r4-1-3\r", "Dev finished bundle 1")
    quit(board)

    board = open_board()
    expect pile_of(board, "Amina") == "30" and pile_of(board, "Esra") == "10"
    press(board, "1-3-1\r", "Amina finished bundle 3")
    quit(board)

    board = open_board()
    expect pile_of(board, "Amina") == "20"
    end_shift(board)
    press(board, "n1-4-1\r", "Amina finished bundle 4")
    quit(board)

    remove_file(shift_file(1))
    board = open_board()
    expect pile_of(board, "Amina") == "10"
    quit(board)
    expect copies.all(path => contents(path) == backup)
  })
}

test "n is refused while a backup has the next shift's name" with scenarios {
  with_line(() => {
    board = open_board()
    press(board, "1-5b", "Cut 50")
    backup = contents(shift_file(1))
    write_file(shift_file(2), backup)
    end_shift(board)
    press(board, "n", "shift-0002.json")
    expect contents(shift_file(2)) == backup and screen(board).contains("The shift is over")

    remove_file(shift_file(2))
    press(board, "n", "of work left")
    quit(board)
  })
}

// Copies are made of any shift's file, under any name that's free, even one that was cleared out.
test "whatever is copied or cleared out, the real shift is opened, and no copy changes"
    with scenarios {
  var rng = random.new(each(0..12))
  with_line(() => {
    var board = open_board(), real: List<Int> = [1], bundles = 1, copies = Map<Text, Text>()
    press(board, "1b", "Cut 10\n")
    for _ in 0..16 {
      latest = real[real.size - 1]
      match rng.below(6) {
        0 | 1 => {
          path = shift_file(rng.choice([0, 1, latest + 1, latest + 2, 107, 20_270_107]) else 0)
          if read_file(path) is not none { continue }
          copies[path] = contents(shift_file(rng.choice(real) else latest))
          write_file(path, copies[path])
        }
        2 => {
          bundles += 1
          press(board, "{bundles}b", "Cut {10 * bundles}\n")
        }
        3 => {
          end_shift(board)
          if copies.has(shift_file(latest + 1)) {
            press(board, "n", shift_file(latest + 1).trim_prefix("a/"))
          } else {
            press(board, "n", "of work left")
            real.push(latest + 1)
          }
        }
        4 => if real.size > 1 { remove_file(shift_file(real.remove(0))) }
        else => {
          quit(board)
          board = open_board()
        }
      }

      expect screen(board).contains("Cut {10 * bundles}\n")
        and not screen(board).contains("NOT SAVED")
      expect copies.all((path, text) => contents(path) == text)
    }

    quit(board)
  })
}

test "a board that has saved in a copy of its folder keeps a second one out" with scenarios {
  with_example_line(() => {
    board = open_board()
    press(board, "1-5b", "Cut 50")
    move_folder("a", "old")
    press(board, "1-1-1\r", "NOT SAVED")
    copy_folder("old", "a")
    expect becomes_true(5s, () => not screen(board).contains("NOT SAVED"))
    expect is_turned_away()
    quit(board)
  })
}

test "a board doesn't save over one that got to a copy of its folder first" with scenarios {
  with_example_line(() => {
    first = open_board()
    press(first, "1-5b", "Cut 50")
    swap_folder()
    second = open_board()
    press(second, "4-1-3\r", "Dev finished bundle 1")
    quit(second)

    press(first, "1-1-1\r", "NOT SAVED")
    quit(first, exit_code: 1)
    expect first.terminal_output().contains(`"badge":1,"bundle":1`)
    again = open_board()
    expect pile_of(again, "Esra") == "10"
    quit(again)
  })
}

// Every entry adds a bundle with a number of its own.
test "however boards come and go and the folder is swapped, all that was shown as saved is there"
    with scenarios {
  var rng = random.new(each(0..16))
  with_line(() => {
    var boards: List<HostProcess> = [open_board()], shown_as_saved = List<Int>()
    for turn in 1..=20 {
      at = rng.below(max(boards.size, 1))
      match if boards.is_empty() { 0 } else { rng.below(8) } {
        0 | 1 => if not is_turned_away() { boards.push(open_board()) }
        2 | 3 => swap_folder("old{turn}")
        4 => {
          board = boards.remove(at)
          board.signal(:kill)
          _ = board.wait_for_exit(5s)
        }
        5 => {
          end_shift(boards[at])
          boards[at].type_text("n")
          wait(1s)
        }
        else => {
          press(boards[at], "{turn}b", "Bundle {turn} added")
          if not screen(boards[at]).contains("NOT SAVED") { shown_as_saved.push(turn) }
        }
      }
    }

    for board in boards {
      board.type_text("q")
      _ = board.wait_for_exit(5s)
    }

    last = open_board()
    for bundle in shown_as_saved {
      press(last, "{bundle}b", "Bundle {bundle} is already on the line")
    }

    quit(last)
  })
}

test "a second board's undo or next shift isn't saved over, or hidden, by the first"
    with scenarios {
  ((second_keys, shown), first_keys) =
    (each(("uy", "Cut 50"), ("n", "of work left")), each("20b", "n20b"))
  with_line(() => {
    first = open_board()
    press(first, "1-5b6-9b", "Cut 90")
    swap_folder()
    second = open_board()
    end_shift(second)
    press(second, second_keys, shown)
    quit(second)

    saved = [1, 2].map(number => read_file(shift_file(number)))
    press(first, first_keys, "NOT SAVED")
    wait(5s)
    expect [1, 2].map(number => read_file(shift_file(number))) == saved and not is_turned_away()
    quit(first, exit_code: 1)
  })
}

test "the first board saves again once a second has left without entering anything" with scenarios {
  with_line(() => {
    var first = open_board()
    press(first, "1-5b", "Cut 50")
    if each(false, true) {
      quit(first)
      first = open_board()
    }

    swap_folder()
    second = open_board()
    press(first, "6b", "NOT SAVED, still trying: another board is using that folder")
    quit(second)
    expect becomes_true(5s, () => not screen(first).contains("NOT SAVED")) and is_turned_away()
    quit(first)
  })
}

test "an older copy of the folder is brought up to date at the next entry, n or q" with scenarios {
  keys = each("10bq", "nq", "q")
  with_line(() => {
    board = open_board()
    press(board, "1-5b", "Cut 50")
    copy_folder("a", "backup")
    press(board, "6-9b", "Cut 90")
    end_shift(board)
    move_folder("a", "old")
    move_folder("backup", "a")
    board.type_text(keys)
    expect board.wait_for_exit(5s) == 0 and contents(shift_file(1)).contains(`"last":9`)
  })
}

test "a board with nothing unsaved quits as usual after its folder is moved or swapped"
    with scenarios {
  with_line(() => {
    first = open_board()
    press(first, "1-5b", "Cut 50")
    move_folder("a", "old")
    if each(false, true) {
      copy_folder("old", "a")
      second = open_board()
      press(second, "6b", "Cut 60")
      quit(second)
    }

    quit(first)
  })
}

test "a copy that takes the next shift's name before that's saved isn't saved over" with scenarios {
  with_line(() => {
    board = open_board()
    press(board, "1-5b", "Cut 50")
    end_shift(board)
    set_disk_fault(:full)
    press(board, "n", "NOT SAVED")
    set_disk_fault(:ok)
    write_file(shift_file(2), contents(shift_file(1)))
    press(board, "", "The name shift-0002.json is needed")
    remove_file(shift_file(2))
    quit(board)
  })
}

test "a second board's entry is kept even if it comes in the middle of the first's save"
    with scenarios {
  set_time_limit(120s)
  with_line(() => {
    first = open_board()
    press(first, "1-5b", "Cut 50")
    operation = each(1..=30)
    (_, came) = sim.pause_at_file_operation(
      operation,
      1m,
      () => {
        first.type_text("6b")
        wait(2m)
      },
      _ => {
        swap_folder()
        second = open_board()
        press(second, "7b", "Bundle 7 added")
        quit(second)
      },
    )

    if operation is 1 | 30 { expect (came is none) == (operation == 30) }  // None was left out.
    saved = contents(shift_file(1))
    expect came is none or saved.contains(`"last":7`)
    expect saved.contains(`"last":6`) or screen(first).contains("NOT SAVED")
    first.type_text("q")
    _ = first.wait_for_exit(5s)
  })
}

test "a ticket goes on around n, and counts in the new shift" with scenarios {
  (keys, name) = each(("1n4-101-3\r", "Noor"), ("4-101n-3\r", "Dev"))
  with_example_line(() => {
    noor = `{ "badge": 14, "name": "Noor", "trained": { "Sew plackets": 100 } }, { "badge": 11`
    write_file("a/line.json", contents("a/line.json").replace(`{ "badge": 11`, noor))
    board = open_board()
    press(board, "101-102b", "Cut 20")
    end_shift(board)
    press(board, keys, "{name} finished bundle 101 at Sew plackets")
    expect pile_of(board, "Esra") == "10" and contents(shift_file(2)).contains(`"scan"`)
    quit(board)
  })
}

test "an undone hold is saved as two entries, each with the stations that were interrupted"
    with scenarios {
  with_example_line(() => {
    board = open_board()
    press(board, "1-3b1h", "On hold 10")
    press(board, "uy", "Cut 30\n──")
    quit(board)

    entries = contents(shift_file(1)).split_text(`"event":`).list()[1..]
    expect entries.size == 3 and entries[0].starts_with(`{"type":"cut","first":1,"last":3,`)
    expect entries[1..].all(entry => entry.starts_with(`{"type":"undone"},"interrupted":[0,2]}`))
  })
}

test "a damaged file stops the board if its name is above the latest shift's, and not if it's below"
    with scenarios {
  with_example_line(() => {
    board = open_board()
    press(board, "1-3b", "Cut 30")
    quit(board)

    write_file(shift_file(20_270_107), "")
    stopped = run_command("a")
    expect stopped.exit_code == 1 and stopped.stderr.contains("shift-20270107.json is damaged")

    remove_file(shift_file(20_270_107))
    write_file(shift_file(0), "")
    again = open_board()
    expect screen(again).contains("Cut 30\n")
    quit(again)
  })
}
