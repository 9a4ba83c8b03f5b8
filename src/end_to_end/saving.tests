// Saving outline.json, after each change and at the end of a run.
import server/scenarios { becomes_true, main_host, read_file, remove_file, wait, write_file }
import ../helpers { id_of }
import ../main
import ../outline_file
import ./machine {
  folder_contents, just_zed, nobody, open, open_with_ann, press, quit, saved_people, screen,
  set_mode,
}

test "a change is saved however the program ends, and the terminal is put back" with scenarios {
  scenarios.run(main.main, autostart: false, () => {
    program = open("case")
    press(program, "pAnn\r", "No control and no profits")
    if each(true, false) {
      program.type_text("\x03")
      expect program.wait_for_exit(5s) == 130
    } else {
      program.signal(:term)
      expect program.wait_for_exit(5s) == 143
    }

    expect saved_people() == ["Ann"] and not screen(program).contains("Outline")
  })
}

test "a change is on the disk within a second" with scenarios {
  scenarios.run(main.main, autostart: false, () => {
    open("case").type_text("pAnn\r")
    wait(1s)
    main_host().power_loss()
    expect saved_people() == ["Ann"]
  })
}

test "whatever fails during a save, the file has the old outline or the new one" with scenarios {
  scenarios.run(main.main, autostart: false, () => {
    first = open("case")
    first.type_text("pAnn\r")
    expect quit(first) == 0

    second = open("case")
    simulate(() => {
      second.type_text("pBo\r")
      wait(600ms)
      _ = quit(second)
    })

    expect saved_people() == ["Ann", "Bo"]
      or (saved_people() == ["Ann"] and second.exit_code() != 0)
  })
}

test "a save that fails after it's written isn't taken for someone else's change" with scenarios {
  scenarios.run(main.main, autostart: false, () => {
    program = open("case")
    simulate(only: [:error], () => {
      program.type_text("pAnn\r")
      wait(600ms)
    })

    program.type_text("pBo\r")
    expect quit(program) == 0 and saved_people() == ["Ann", "Bo"]
  })
}

test "an undo is saved, and so is the change that takes its place" with scenarios {
  scenarios.run(main.main, autostart: false, () => {
    program = open("case")
    for (keys, expected) in [("pAnn\r", "Ann"), ("upBo\r", "Bo"), ("u", ""), ("U", "Bo")] {
      program.type_text(keys)
      wait(1s)
      expect saved_people().join(" ") == expected
    }
  })
}

test "an earlier version that's put back from outside isn't overwritten" with scenarios {
  scenarios.run(main.main, autostart: false, () => {
    write_file("case/outline.json", nobody)
    program = open("case")
    program.type_text("pAnn\r")
    wait(1s)
    write_file("case/outline.json", nobody)
    press(program, "pBo\r", "Not saved: outline.json was changed by something else")
    expect quit(program) == 1 and read_file("case/outline.json") == nobody
  })
}

test "a full disk is shown until there's room, and then the outline is saved" with scenarios {
  scenarios.run(main.main, autostart: false, () => {
    program = open("case")
    main_host().edit_disk(disk => disk.free_bytes = 0)
    press(program, "pAnn\r", "Not saved")
    main_host().edit_disk(disk => disk.free_bytes = 1 << 20)
    expect becomes_true(2s, () => not screen(program).contains("Not saved"))
    expect saved_people() == ["Ann"]
  })
}

test "looking at comparisons writes no file, and a chosen reading is saved" with scenarios {
  scenarios.run(main.main, autostart: false, () => {
    program = open("")
    for name in ["Tidewater Leasing", "Saltmarsh Finance", "Northgate Capital"] {
      // The d is typed ahead, and mustn't reach the outline.
      press(program, "/{name}\rvd", "{name}: ")
      press(program, "\x1b", "q quit")
    }

    press(program, "u", "There's nothing to undo.")
    wait(1s)
    expect ["outline.json", "findings.txt"].all(name => read_file("practice/{name}") is none)

    press(program, "/kestrel\rv{"\x1b[B".repeat(3)}\r", "Control: Ivo Brandt ?")
    wait(1s)
    saved =
      outline_file.decode(read_file("practice/outline.json") else panic("it isn't saved")).outline
    guess = saved.party(id_of(saved, "Blue Heron Nominees")).register.stakes[0]
    expect guess.candidates().map(id => saved.name(id))
      == ["Ivo Brandt", "Dario Quill", "Marta Voss"]
  })
}

test "saved work that's been deleted is written again at the end" with scenarios {
  scenarios.run(main.main, autostart: false, () => {
    program = open_with_ann()
    program.type_text("pBo\r")
    wait(1s)
    remove_file("case/outline.json")
    expect quit(program) == 0 and saved_people() == ["Ann", "Bo"]
    expect folder_contents().keys() == ["outline.json"]
  })
}

test "a run whose only change was undone still writes a deleted outline again" with scenarios {
  scenarios.run(main.main, autostart: false, () => {
    program = open("case")
    program.type_text("pAnn\ru")
    wait(1s)
    expect saved_people().is_empty()
    remove_file("case/outline.json")
    expect quit(program) == 0
    expect folder_contents()["outline.json"].words().list().join("") == nobody
  })
}

test "a run that changed nothing writes nothing" with scenarios {
  scenarios.run(main.main, autostart: false, () => {
    program = open_with_ann()
    write_file("case/outline.json", just_zed)
    expect quit(program) == 0 and folder_contents() == Map.of_pairs([("outline.json", just_zed)])
  })
}

test "saved work that's still there needs no writing at the end" with scenarios {
  scenarios.run(main.main, autostart: false, () => {
    program = open_with_ann()
    program.type_text("pBo\r")
    wait(1s)
    set_mode("case", 0o555)
    expect quit(program) == 0 and saved_people() == ["Ann", "Bo"]
  })
}
