// These tests run the real main on a simulated machine, with the sample sale in its folder.
import extra/tui
import server/scenarios {
  CommandResult, HostProcess, becomes_true, read_file, run_command, start_command, write_file,
}
import ./samples { sample_comments, sample_stock, sample_words, usual_shown }

// `more_words` is another line for the sample's words.txt.
fn write_sample(more_words: Str = "") {
  write_file("sale/stock.csv", sample_stock)
  write_file("sale/comments.csv", sample_comments)
  write_file("sale/words.txt", sample_words.utf8_lossy() + more_words)
}

fn screen(program: HostProcess) -> Text {
  var pane = tui.Pane.new(80, 24, 0)
  _ = pane.push(program.terminal_output().bytes)
  pane.frame(0).text()
}

// Has one space between words, so that a test can give a row without its padding.
fn squeezed_screen(program: HostProcess) -> Text { screen(program).words().list().join(" ") }

// Types the keys, and waits for the screen to show the text.
fn press(program: HostProcess, keys: Str, expected: Str) {
  program.type_text(keys)
  expect becomes_true(5s, () => screen(program).contains(expected))
}

fn open_sale() -> HostProcess {
  program = start_command("sale", has_terminal: true)
  press(program, "", "Yellow Monipuri")
  program
}

test "q quits, and Ctrl-C isn't a success" with scenarios {
  (key, exit_code) = each(("q", 0), ("\x03", 130))
  scenarios.run(main, autostart: false, () => {
    write_sample()
    program = open_sale()
    program.type_text(key)
    expect program.wait_for_exit(1s) == exit_code
  })
}

test "the example in README.md runs as it's shown" with scenarios {
  scenarios.run(main, autostart: false, () => {
    write_sample()
    program = open_sale()
    press(program, "12\r", "ager ta cancel")
    expect squeezed_screen(program).contains("1 gets a piece Farzana Haque 12 nibo")
    expect squeezed_screen(program).contains("2 next in line Rina Das")

    press(program, "\x1b[C\x1b[C\x1b[B\x1b[Bx12\r", "Set aside (2)")
    press(program, "\x1b[DP", "Printed to orders/all.txt")
    orders = read_file("sale/orders/all.txt") else panic("they've been printed")
    expect orders.count("Not final") == 2 and orders.contains("""
      Order for Rina Das

      No. 2   1,250  Blue Tangail cotton
      No. 12  6,500  Maroon Mirpur katan
      Total   7,750  2 pieces

      Waiting, and not in the total:
      No. 1  Red Dhakai jamdani: next in line
      No. 4  Black half silk: next in line

      ---
      """)
  })
}

test "it says what keeps it from starting" with scenarios {
  scenarios.run(main, autostart: false, () => {
    expect run_command("sale") == CommandResult {
      exit_code: 1,
      stderr: "live-sale: sale/stock.csv: no such file or folder\n",
    }

    write_sample()
    expect run_command("sale").stderr.starts_with("live-sale: can't use the terminal")

    write_file("sale/stock.csv", "number,name,pieces,price\n1,Silk,1,10\n1,Katan,1,10\n")
    expect run_command("sale") == CommandResult {
      exit_code: 1,
      stderr: "live-sale: stock.csv, line 3: sari 1 is listed twice\n",
    }
  })
}

test "a decision outlasts the program, and the comments aren't touched" with scenarios {
  scenarios.run(main, autostart: false, () => {
    write_sample()
    original = read_file("sale/comments.csv")
    first = open_sale()
    press(first, "\x1b[C\x1b[Cc", "3 nibo?")
    press(first, "\r", "Set aside (2)")
    first.signal(:kill)

    press(open_sale(), "", "Set aside (2)")
    expect read_file("sale/comments.csv") == original

    write_file("sale/comments.csv", "name,comment\n")
    press(open_sale(), "", "1 saved decision doesn't match any comment.")
  })
}

test "it warns if the comments have no times, since an export may run backward" with scenarios {
  scenarios.run(main, autostart: false, () => {
    write_sample()
    expect not screen(open_sale()).contains("column")

    write_file("sale/comments.csv", "created,name,comment\n0:09,Rina,1 nibo\n")
    press(open_sale(), "", "no \"time\" column")
  })
}

test "the seller doesn't win her own sari" with scenarios {
  scenarios.run(main, autostart: false, () => {
    write_sample("seller: Sari Ghor 24, Moni\n")
    write_file(
      "sale/comments.csv",
      """
        time,name,comment
        0:01,Rina,12 nibo
        0:02,sari ghor 24,12 sold
        0:03,Mita,12 nibo
        0:04,Sari Ghor 24,sold
        0:05,Rina,12 cancel
        """,
    )

    program = open_sale()
    first = squeezed_screen(program)
    expect first.contains(" 12 1 of 1 Maroon Mirpur katan Mita │")
    expect first.contains("Set aside (0)") and not first.contains("Unclear")
    expect first.contains("In words.txt, seller \"Moni\" matches nobody.")

    press(program, "\x1b[CP", "Printed to orders/all.txt")
    expect not screen(program).lower_ascii().contains("ghor")
    expect read_file("sale/orders/all.txt")
      == "Order for Mita\n\nNo. 12  6,500  Maroon Mirpur katan\nTotal   6,500  1 piece\n"
  })
}

test "a mistake in shown.csv stops the program with its line" with scenarios {
  timed = "time,name,comment\n1:30,Rina,sold"
  (shown_file, comments_file, line) = each(
    (usual_shown.replace("2:00,১৫", "2:00,99"), timed, 3),
    (usual_shown.replace("2:00,১৫", "1:00,15"), timed, 3),
    (usual_shown.replace("6:00,", "6:00,15"), timed, 6),
    (usual_shown, "time,name,comment\n2027-01-08 21:01:30,Rina,sold", 2),
    (usual_shown, "name,comment\nRina,sold", 2),
  )

  scenarios.run(main, autostart: false, () => {
    write_sample()
    write_file("sale/shown.csv", shown_file)
    write_file("sale/comments.csv", comments_file)
    ended = run_command("sale")
    expect ended.exit_code == 1 and ended.stderr.starts_with("live-sale: shown.csv, line {line}: ")
  })
}

test "it starts, with a warning, if the times may be counted differently" with scenarios {
  scenarios.run(main, autostart: false, () => {
    write_sample()
    write_file("sale/shown.csv", usual_shown)
    write_file("sale/comments.csv", "time,name,comment\n21:01:30,Rina,sold")
    first = squeezed_screen(open_sale())
    expect first.contains("Set aside (1)") and first.contains("may be counted differently.")
  })
}

test "a decision outranks a shown.csv that's added later, until it's undone" with scenarios {
  scenarios.run(main, autostart: false, () => {
    write_sample()
    write_file("sale/comments.csv", "time,name,comment\n1:30,Rina,sold")
    first = open_sale()
    press(first, "\x1b[C\x1b[Cc4\r", "Set aside (0)")
    first.signal(:kill)

    write_file("sale/shown.csv", usual_shown)
    program = open_sale()
    press(program, "\x1b[C", "1,850")
    expect squeezed_screen(program).contains(" 1 1,850 Rina 4 │")

    press(program, "\x1b[C\x1b[Cu", "claims 12 (on show)")
    press(program, "\x1b[D\x1b[D", "6,500")
    expect squeezed_screen(program).contains(" 1 6,500 Rina 12 │")
  })
}

test "an undo in a queue leaves another buyer's decision saved" with scenarios {
  scenarios.run(main, autostart: false, () => {
    write_sample()
    write_file("sale/comments.csv", "time,name,comment\n0:01,Rina,12?\n0:02,Dipa,12 nibo?")
    first = open_sale()
    press(first, "12\rc\r\x1b[Bn\r", "Set aside (0)")
    press(first, "u", "Dipa's comment")
    first.signal(:kill)

    program = open_sale()
    expect squeezed_screen(program).contains(" 12 + 1 of 1 Maroon Mirpur katan Rina │")
    press(program, "\x1b[C\x1b[C", "12 nibo?")
    expect screen(program).contains("Set aside (1)")
  })
}

test "ids that a spreadsheet has rounded stop the program with their line" with scenarios {
  id = each("1.00012E+14", "1E+14", "\"1,00012e+14\"")
  scenarios.run(main, autostart: false, () => {
    write_sample()
    write_file(
      "sale/comments.csv",
      "buyer_id,name,comment\n100012345678901,Dipa,hi\n{id},Rina,12 nibo\n{id},Mita,4 nibo\n",
    )

    ended = run_command("sale")
    expect ended.exit_code == 1 and ended.stderr.starts_with("live-sale: comments.csv, line 3: ")
    expect ended.stderr.contains("a spreadsheet may have rounded the ids")
      and ended.stderr.contains("export the comments again")
  })
}

fn write_cancel_with_words(lists: Str) {
  write_sample()
  write_file("sale/words.txt", lists)
  write_file("sale/comments.csv", "name,comment\nRina,12 nibo\nMita,12 nibo\nRina,12 nibo na")
}

test "two lists on one line stop the program with that line" with scenarios {
  lists = each("claim: nibo, book, cancel: cancel, nibo na", "claim: nibo, sold Seller: Moni")
  scenarios.run(main, autostart: false, () => {
    write_cancel_with_words(lists)
    ended = run_command("sale")
    expect ended.exit_code == 1 and ended.stderr.starts_with("live-sale: words.txt, line 1: ")
  })
}

test "a lone CR or U+2028 parts two lists, so a cancel still cancels" with scenarios {
  lines: List<Str> = ["claim: nibo, book", "cancel: cancel, nibo na"]
  more: List<Str> = each([], ["# claim: and cancel: are lists", "seller: Sari Ghor: Dhaka"])
  ending = each("\r", "\u{2028}")
  scenarios.run(main, autostart: false, () => {
    write_cancel_with_words((lines + more).join(ending))
    first = squeezed_screen(open_sale())
    expect first.contains(" 12 1 of 1 Maroon Mirpur katan Mita │")
  })
}

test "the warnings come in order, and last until the first key" with scenarios {
  scenarios.run(main, autostart: false, () => {
    write_sample()
    first = open_sale()
    press(first, "\x1b[C\x1b[Cn\rn\r", "Set aside (1)")
    first.signal(:kill)

    write_sample("seller: Moni\n")
    write_file("sale/comments.csv", "name,comment\nDipa,sold\n")
    program = open_sale()
    legend = "Unclear:  ! about this sari   ? might be about any sari   + waiting list only"
    expect screen(program).lines().map(line => line.trim()).join("\n").contains("""
      {legend}
      comments.csv has no "time" column, so its first row counts as the earliest.
      In words.txt, seller "Moni" matches nobody.
      2 saved decisions don't match any comment.
      """)

    program.type_text("\x1b[B")
    expect becomes_true(5s, () => not screen(program).contains("comments.csv"))
    expect not screen(program).contains("match") and screen(program).contains(legend)
  })
}

test "a rounded id is named before a time, and a time before a missing name" with scenarios {
  (time, id, mistake) = each(
    ("soon", "1E+14", "4: a spreadsheet may have rounded the ids, so export the comments again"),
    ("soon", "9", "3: the time should look like 4:07, 21:04:07 or 2027-01-08 21:04:07"),
    ("0:02", "9", "2: the name is missing"),
  )

  scenarios.run(main, autostart: false, () => {
    write_sample()
    write_file(
      "sale/comments.csv",
      "time,buyer_id,name,comment\n0:01,7,,hi\n{time},8,Mita,hi\n0:03,{id},Dipa,hi\n",
    )

    expect run_command("sale")
      == CommandResult { exit_code: 1, stderr: "live-sale: comments.csv, line {mistake}\n" }
  })
}

test "a mistake in words.txt stops the program with its line and what's wrong" with scenarios {
  (line, mistake) = each(
    ("claim: +1", "\"+1\" has a digit, which would hide a number"),
    ("buy: sold", "a line should start with claim:, cancel:, chat:, ignore:, this: or seller:"),
    ("seller: Moni, this: eta", "\"this:\" should start a line of its own"),
  )

  scenarios.run(main, autostart: false, () => {
    write_sample()
    write_file("sale/words.txt", "claim: nibo\n{line}\n")
    expect run_command("sale")
      == CommandResult { exit_code: 1, stderr: "live-sale: words.txt, line 2: {mistake}\n" }
  })
}
