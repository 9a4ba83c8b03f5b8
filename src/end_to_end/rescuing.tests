// What becomes of the work when outline.json can't be saved.
import server/scenarios {
  HostProcess, becomes_true, main_host, read_file, remove_file, wait, write_file,
}
import ../main
import ./machine {
  folder_contents, just_ann, just_zed, make_link, nobody, open, open_with_ann, people_in, press,
  quit, rename_folder, saved_people, screen, set_mode,
}

table Target    | file: Str {
  outline       | "outline.json"
  first_rescue  | "rescued-1.json"
  second_rescue | "rescued-2.json"
}

// What the reporter does, and what happens to the folder meanwhile.
type Event =
  | add_person
  | pause
  | replace(Target)
  | delete(Target)
  | protect(Target)
  | fill_disk
  | make_room

table Exit  | code_if_saved: Int | code_if_not: Int {
  quit      | 0                  | 1
  ctrl_c    | 130                | 1
  hang_up   | 129                | 129
  terminate | 143                | 143
}

// A run of the program. `theirs` are the files that others have left in the folder.
type Trial { program: HostProcess, people: List<Text> = ["Ann"], theirs: Map<Text, Text> = Map() }

fn Trial.play(edit self, event: Event) {
  match event {
    :add_person => {
      name = "Person {@people.size}"
      add_person(@program, name)
      @people.push(name)
    }
    :pause => wait(300ms)
    :replace(target) => {
      write_file("case/{target.file}", just_zed)
      @theirs[target.file] = just_zed
    }
    :delete(target) => {
      remove_file("case/{target.file}")
      _ = @theirs.swap_remove(target.file)
    }
    :protect(target) => if folder_contents().has(target.file) {
      set_mode("case/{target.file}", 0o444)
    }
    :fill_disk => main_host().edit_disk(disk => disk.free_bytes = 0)
    :make_room => main_host().edit_disk(disk => disk.free_bytes = 1 << 20)
  }
}

// Returns as soon as the person is shown, so that the save is usually still to come.
fn add_person(program: HostProcess, name: Str) {
  program.type_text("p{name}\r")
  for _ in 0..100 {
    wait(10ms)
    if screen(program).contains("╭ {name} ") { return }
  }

  panic("{name} wasn't added")
}

fn end(program: HostProcess, exit: Exit) -> Int? {
  match exit {
    :quit => program.type_text("q")
    :ctrl_c => program.type_text("\x03")
    :hang_up => program.signal(:hup)
    :terminate => program.signal(:term)
  }

  program.wait_for_exit(5s)
}

fn check_one_rescue_file(replay: Str = "") {
  program = open_with_ann()
  write_file("case/outline.json", just_zed)
  simulate(
    only: [:error],
    replay: replay,
    () => for name in ["Bo", "Cy"] {
      program.type_text("p{name}\r")
      wait(300ms)
    },
  )

  expect quit(program) == 1 and saved_people("rescued-1.json") == ["Ann", "Bo", "Cy"]
  expect read_file("case/rescued-2.json") is none and read_file("case/outline.json") == just_zed
}

test "a file that's changed from outside isn't overwritten, and the work is rescued"
    with scenarios {
  scenarios.run(main.main, autostart: false, () => {
    program = open("case")
    write_file("case/outline.json", nobody)
    press(program, "pAnn\r", "Not saved: outline.json was changed by something else")
    expect quit(program) == 1 and saved_people("rescued-1.json") == ["Ann"]
    expect read_file("case/outline.json") == nobody
  })
}

test "work that can't be saved is in a rescue file when the window closes" with scenarios {
  scenarios.run(main.main, autostart: false, () => {
    program = open_with_ann()
    write_file("case/outline.json", just_zed)
    program.type_text("pBo\r")
    wait(1s)
    expect saved_people("rescued-1.json") == ["Ann", "Bo"]
    warning = copy screen(program).lines()[0]
    expect warning.starts_with("Not saved") and warning.contains("rescued-1.json")

    add_person(program, "Cy")
    program.signal(:hup)
    expect program.wait_for_exit(5s) == 129
    expect saved_people("rescued-1.json") == ["Ann", "Bo", "Cy"]
    expect read_file("case/rescued-2.json") is none and read_file("case/outline.json") == just_zed

    write_file("other/outline.json", read_file("case/rescued-1.json") else panic("it's gone"))
    reopened = screen(open("other"))
    expect ["Ann", "Bo", "Cy"].all(name => reopened.contains(name))
  })
}

test "whatever befalls the files, the work ends up in one, and nobody else's is overwritten" (
  earlier: List<Event>,
  later: List<Event>,
  exit: Exit,
) with scenarios {
  scenarios.run(main.main, autostart: false, () => {
    var trial = Trial { program: open_with_ann() }
    for event in earlier.first_items(12) + [:add_person] { trial.play(event) }
    for event in later.first_items(6) + [:make_room] { trial.play(event) }

    code = end(trial.program, exit)
    files = folder_contents()
    for name, contents in trial.theirs { expect files.get(name) == contents }

    complete = files.keys().filter(name => people_in(files[name]) == trial.people)
    expect not complete.is_empty()
    expect not trial.program.stdout().contains(`"people"`)
    if complete.has("outline.json") {
      expect code == exit.code_if_saved
    } else {
      expect code == exit.code_if_not
      expect complete.any(name => screen(trial.program).contains(name))
    }
  })
}

test "the outline is printed only if the rescue file is out of date too" with scenarios {
  scenarios.run(main.main, autostart: false, () => {
    program = open_with_ann()
    write_file("case/outline.json", just_zed)
    press(program, "pBo\r", "Kept in rescued-1.json")
    set_mode("case", 0o555)
    is_out_of_date = each(true, false)
    if is_out_of_date { program.type_text("pCy\r") }
    wait(1s)
    expect screen(program).contains("rescued-1.json") != is_out_of_date

    expect quit(program) == 1 and saved_people("rescued-1.json") == ["Ann", "Bo"]
    expect program.stdout().contains(`"people": [`) == is_out_of_date
    expect screen(program).contains("rescued-1.json") != is_out_of_date
  })
}

test "if the folder is renamed, there's no rescue file, and the outline is printed" with scenarios {
  scenarios.run(main.main, autostart: false, () => {
    program = open("first")
    program.type_text("pAnn\r")
    wait(1s)
    rename_folder("first", "case")
    press(program, "pBo\r", "Not saved")
    expect not screen(program).contains("rescued-")

    expect quit(program) == 1
    expect program.stdout().words().list().join("").contains(`{"people":["Ann","Bo"],`)
    expect folder_contents().keys() == ["outline.json"] and saved_people() == ["Ann"]
  })
}

test "saving goes back to outline.json when it can, and then to the same rescue file"
    with scenarios {
  scenarios.run(main.main, autostart: false, () => {
    program = open_with_ann()
    write_file("case/outline.json", just_zed)
    press(program, "pBo\r", "Kept in rescued-1.json")
    write_file("case/outline.json", just_ann)
    expect becomes_true(1s, () => not screen(program).contains("Not saved"))
    expect saved_people() == ["Ann", "Bo"]

    write_file("case/outline.json", just_zed)
    press(program, "pCy\r", "Kept in rescued-1.json")
    expect saved_people("rescued-1.json") == ["Ann", "Bo", "Cy"]
  })
}

test "an earlier run's rescue file is left alone, even if it has the same work" with scenarios {
  scenarios.run(main.main, autostart: false, () => {
    for (name, last_keys) in [("rescued-1.json", ""), ("rescued-2.json", "pCy\r")] {
      program = open_with_ann()
      write_file("case/outline.json", just_zed)
      press(program, "pBo\r", "Kept in {name}")
      program.type_text(last_keys)
      expect quit(program) == 1
    }

    expect saved_people("rescued-1.json") == ["Ann", "Bo"]
    expect saved_people("rescued-2.json") == ["Ann", "Bo", "Cy"]
  })
}

test "a name isn't free if a folder or a broken link has it" with scenarios {
  scenarios.run(main.main, autostart: false, () => {
    write_file("case/rescued-1.json/note", "")
    make_link("case/rescued-2.json", "../gone")
    program = open_with_ann()
    write_file("case/outline.json", just_zed)
    press(program, "pBo\r", "Kept in rescued-3.json")
  })
}

test "a disk error during a rescue doesn't leave a second rescue file" with scenarios {
  scenarios.run(main.main, autostart: false, () => check_one_rescue_file())
}

test "a rescue file is kept even if the disk can't say whether it was written" with scenarios {
  scenarios.run(
    main.main,
    autostart: false,
    () => check_one_rescue_file(
      "error(Disk.close, 2, failed(other)), error(Fs.stat_path, 4, failed(other))"
    ),
  )
}

test "a disk error at the last try doesn't lose the work, if there's a rescue file" with scenarios {
  scenarios.run(main.main, autostart: false, () => {
    program = open_with_ann()
    write_file("case/outline.json", just_zed)
    program.type_text("pBo\r")
    wait(300ms)
    add_person(program, "Cy")
    changes_before_error = each(0..12)
    main_host().edit_disk(disk => disk.failing_changes = [changes_before_error])
    expect end(program, :hang_up) == 129
    named = ["rescued-1.json", "rescued-2.json"].filter(name => screen(program).contains(name))
    expect named.map(name => saved_people(name)) == [["Ann", "Bo", "Cy"]]
  })
}

test "saved work that's been replaced is rescued at the end, under the lowest free name"
    with scenarios {
  scenarios.run(main.main, autostart: false, () => {
    earlier = ["case/rescued-1.json", "case/rescued-3.json"]
    for path in earlier { write_file(path, nobody) }
    program = open_with_ann()
    program.type_text("pBo\r")
    wait(1s)
    write_file("case/outline.json", just_zed)
    expect quit(program) == 1 and saved_people("rescued-2.json") == ["Ann", "Bo"]
    expect read_file("case/outline.json") == just_zed
    expect earlier.all(path => read_file(path) == nobody)
    expect screen(program).contains("so it's kept in rescued-2.json")
    expect not program.stdout().contains(`"people"`)
  })
}

test "a rescue file is written again if it's deleted, and given up if it's no longer ours"
    with scenarios {
  scenarios.run(main.main, autostart: false, () => {
    (event, name): (Event, Text) = each(
      (:delete(:first_rescue), "rescued-1.json"),
      (:replace(:first_rescue), "rescued-2.json"),
      (:protect(:first_rescue), "rescued-2.json"),
    )

    var trial = Trial { program: open_with_ann() }
    steps: List<Event> = [:replace(:outline), :add_person, :pause, event, :add_person, :pause]
    for step in steps { trial.play(step) }
    expect screen(trial.program).contains("Kept in {name}") and saved_people(name) == trial.people
    for theirs, contents in trial.theirs { expect read_file("case/{theirs}") == contents }
  })
}
