// Opening a folder and taking over the terminal.
import server/scenarios { read_file, run_command, start_command, wait, write_file }
import ../main
import ./machine { folder_contents, open, press, quit, screen }

test "with no folder, the practice tangle opens, and is next found as it was left" with scenarios {
  scenarios.run(main.main, autostart: false, () => {
    first = open("")
    press(first, "/heron\r ", "Moved to Ivo Brandt")
    expect quit(first) == 0
    press(open(""), "/kestrel\r", "Control: Ivo Brandt ?")
  })
}

test "of two copies that start together, only one opens the outline" with scenarios {
  scenarios.run(main.main, autostart: false, () => {
    copies = [start_command("case", has_terminal: true), start_command("case", has_terminal: true)]
    wait(1s)
    expect copies.count(one => screen(one).contains("Press p to add")) == 1
    expect copies.count(one => one.exit_code() == 1 and screen(one).contains("already open")) == 1
  })
}

test "a file that isn't an outline is left alone" with scenarios {
  scenarios.run(main.main, autostart: false, () => {
    write_file("case/outline.json", "shopping list")
    program = start_command("case", has_terminal: true)
    expect program.wait_for_exit(1s) == 1 and screen(program).contains("can't read outline.json")
    expect read_file("case/outline.json") == "shopping list"
  })
}

test "an older outline opens with its clashing names numbered, says so, and isn't written"
    with scenarios {
  scenarios.run(main.main, autostart: false, () => {
    older = `{"people":["Ann","unknown"],"companies":["Yıldız","YILDIZ"],"holdings":[`
      + `{"owner":"Ann","company":"Yıldız","profits":"70%","source":"Filing"},`
      + `{"owner":"unknown","company":"YILDIZ","profits":"60%","source":"Filing"}]}`
    write_file("case/outline.json", older)
    program = open("case")
    press(program, "", "2 names were changed")
    press(program, "/Yıldız\r", "Control: Ann")
    press(program, "/YILDIZ (2)\r", "Control: unknown (2)")
    press(program, "", "Profits: unknown (2) 60% · unknown 40%")
    wait(1s)
    expect quit(program) == 0 and folder_contents() == Map.of_pairs([("outline.json", older)])
  })
}

test "it says so if there's no terminal" with scenarios {
  scenarios.run(main.main, autostart: false, () => {
    outcome = run_command("case")
    expect outcome.exit_code == 1 and outcome.stderr.contains("can't use the terminal")
  })
}

test "Alt-D in a form deletes a word, and not the holding" with scenarios {
  scenarios.run(main.main, autostart: false, () => {
    program = open("case")
    press(program, "pAnn\raAcme\r60\rDraft return\r", "60% Acme")
    press(program, "e\t\t\x01\x1bdAnnual\r", "60% Acme · 40% unknown · Annual return")
  })
}
