// Writing findings.txt.
import server/scenarios { main_host, read_file, wait, write_file }
import ../main
import ./machine { folder_contents, just_zed, make_link, nobody, open, press, quit, screen }

test "the first outline in README.md gives the report that's shown there" with scenarios {
  scenarios.run(main.main, autostart: false, () => {
    program = open("harbor")
    press(program, "pAnn\r", "No control and no profits")
    press(program, "aHarbor\r60\rAnnual return\r", "60% Harbor")
    press(program, "aDock\r40\rShare register\r", "40% Dock")
    press(program, "/Ann\raDock\r15\rA tip\r", "15% Dock")
    press(program, "g", "15% Dock (guess)")
    press(program, "w", "harbor/findings.txt")
    expect quit(program) == 0

    written = read_file("harbor/findings.txt") else panic("there's no report")
    expect written.contains("""
      Dock
      ====
      Control: Ann ?
      Profits: Ann 39% ? · unknown 61% ?

      Control
        ? Ann controls it with 55% of the votes (40% + 15%). This depends on a guess: without guesses it's 40%.
          Ann → 60% Harbor [1] → 40% Dock [2]
          Ann → 15% Dock (guess) [3]

      """)
  })
}

test "w writes the report for the reading that's on the screen, or says why it can't"
    with scenarios {
  scenarios.run(main.main, autostart: false, () => {
    program = open("")
    press(program, "/heron\r w", "are in practice/findings.txt.")
    written = read_file("practice/findings.txt") else panic("there's no report")
    expect written.contains("Kestrel Ports\n=============\nControl: Ivo Brandt ?\n")
    expect written.contains(
      "Ports: 3 readings\n\nControl\n  ? Ivo Brandt in 1 of 3\n    this reading"
    )

    main_host().edit_disk(disk => disk.free_bytes = 0)
    press(program, " w", "The report wasn't written")
    expect read_file("practice/findings.txt") == written
  })
}

test "the report isn't written over the outline through a link" with scenarios {
  scenarios.run(main.main, autostart: false, () => {
    write_file("case/outline.json", nobody)
    make_link("case/findings.txt", "outline.json")
    program = open("case")
    program.type_text("w")
    wait(1s)
    expect read_file("case/outline.json") == nobody
    expect screen(program).contains("The report wasn't written: findings.txt and outline.json are")
  })
}

test "the report isn't written over a rescue file through a link" with scenarios {
  scenarios.run(main.main, autostart: false, () => {
    write_file("case/rescued-2.json", just_zed)
    make_link("case/rescued-1.json", each("../gone", "rescued-1.json"))
    make_link("case/findings.txt", "rescued-2.json")
    program = open("case")
    program.type_text("w")
    wait(1s)
    expect read_file("case/rescued-2.json") == just_zed
    expect screen(program).contains("wasn't written: findings.txt and rescued-2.json are")
  })
}

test "the report has no trace of direction marks, and keeps a Persian name whole" with scenarios {
  scenarios.run(main.main, autostart: false, () => {
    persian = "علی\u{200c}رضا"
    program = open("case")
    press(program, "pAnn\raKestrel Ports\u{200e}\r60\rRegister \u{202a}12345\u{202c}\r", "60%")
    press(program, "p{persian}\raKestrel Ports\r5\rTip\rw", "findings.txt")

    files = folder_contents()
    written = files["findings.txt"]
    expect written.contains("\nKestrel Ports\n=============\nControl: Ann\n")
    expect written.contains("Ann in Kestrel Ports: Register 12345\n")
    expect not written.contains("\u{fffd}")
    expect written.contains(persian) and files["outline.json"].contains(persian)
  })
}
