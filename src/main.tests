// These tests run the real main on a simulated machine, where waiting takes no time.
import file_details
import extra/tui
import server/scenarios {
  HostProcess, becomes_true, main_host, read_file, remove_file, run_command, start_command, wait,
  write_file,
}
import ./helpers { id_of, two_kestrels }

const nobody = `{"people":[],"companies":[],"holdings":[]}`
const just_ann = `{"people":["Ann"],"companies":[],"holdings":[]}`
const just_zed = `{"people":["Zed"],"companies":[],"holdings":[]}`

fn screen(program: HostProcess) -> Text {
  var pane = tui.Pane.new(80, 24, 0)
  _ = pane.push(program.terminal_output().bytes)
  pane.frame(0).text()
}

// Types the keys, and waits for the screen to show the text.
fn press(program: HostProcess, keys: Str, expected: Str) {
  program.type_text(keys)
  expect becomes_true(2s, () => screen(program).contains(expected))
}

fn open(arguments: Str) -> HostProcess {
  program = start_command(arguments, has_terminal: true)
  press(program, "", "Outline")
  program
}

// Returns as soon as the person is shown, so that the save is usually still to come.
fn add_person(program: HostProcess, name: Str) {
  program.type_text("p{name}\r")
  for _ in 0..100 {
    wait(10ms)
    if screen(program).contains("╭ {name} ") { return }
  }

  panic("{name} wasn't added")
}

fn quit(program: HostProcess) -> Int? {
  program.type_text("q")
  program.wait_for_exit(5s)
}

fn people_in(contents: Str) -> List<Text> {
  outline_file.decode(contents).parties.map((_, party) => party.name)
}

fn saved_people(name: Str = "outline.json") -> List<Text> {
  people_in(read_file("case/{name}") else panic("there's no {name}"))
}

fn make_link(path: Path, target: Path) {
  main_host().edit_disk(disk => with Fs, Disk, FileInfo, FileControl = edit disk {
    file_details.make_symlink(target, path) catch e { panic("{e}") }
  })
}

fn rename_folder(from: Path, to: Path) {
  main_host().edit_disk(disk => with Fs, Disk, FileInfo, FileControl = edit disk {
    expect Fs.rename(:path(from), :path(to)) is :done
  })
}

fn open_with_ann() -> HostProcess {
  write_file("case/outline.json", just_ann)
  open("case")
}

test "with no folder, the practice tangle opens, and is next found as it was left" with scenarios {
  scenarios.run(main, autostart: false, () => {
    first = open("")
    press(first, "/heron\r ", "Moved to Ivo Brandt")
    expect quit(first) == 0
    press(open(""), "/kestrel\r", "Control: Ivo Brandt ?")
  })
}

test "a change is saved however the program ends, and the terminal is put back" with scenarios {
  scenarios.run(main, autostart: false, () => {
    program = open("case")
    press(program, "pAnn\r", "No control and no profits")
    if each(true, false) {
      program.type_text("\x03")
      expect program.wait_for_exit(5s) == 130
    } else {
      program.signal(:term)
      expect program.wait_for_exit(5s) == 143
    }

    expect saved_people() == ["Ann"] and not screen(program).contains("Outline")
  })
}

test "a change is on the disk within a second" with scenarios {
  scenarios.run(main, autostart: false, () => {
    open("case").type_text("pAnn\r")
    wait(1s)
    main_host().power_loss()
    expect saved_people() == ["Ann"]
  })
}

test "whatever fails during a save, the file has the old outline or the new one" with scenarios {
  scenarios.run(main, autostart: false, () => {
    first = open("case")
    first.type_text("pAnn\r")
    expect quit(first) == 0

    second = open("case")
    simulate(() => {
      second.type_text("pBo\r")
      wait(600ms)
      _ = quit(second)
    })

    expect saved_people() == ["Ann", "Bo"]
      or (saved_people() == ["Ann"] and second.exit_code() != 0)
  })
}

test "a save that fails after it's written isn't taken for someone else's change" with scenarios {
  scenarios.run(main, autostart: false, () => {
    program = open("case")
    simulate(only: [:error], () => {
      program.type_text("pAnn\r")
      wait(600ms)
    })

    program.type_text("pBo\r")
    expect quit(program) == 0 and saved_people() == ["Ann", "Bo"]
  })
}

test "an undo is saved, and so is the change that takes its place" with scenarios {
  scenarios.run(main, autostart: false, () => {
    program = open("case")
    for (keys, expected) in [("pAnn\r", "Ann"), ("upBo\r", "Bo"), ("u", ""), ("U", "Bo")] {
      program.type_text(keys)
      wait(1s)
      expect saved_people().join(" ") == expected
    }
  })
}

test "an earlier version that's put back from outside isn't overwritten" with scenarios {
  scenarios.run(main, autostart: false, () => {
    write_file("case/outline.json", nobody)
    program = open("case")
    program.type_text("pAnn\r")
    wait(1s)
    write_file("case/outline.json", nobody)
    press(program, "pBo\r", "Not saved: outline.json was changed by something else")
    expect quit(program) == 1 and read_file("case/outline.json") == nobody
  })
}

test "of two copies that start together, only one opens the outline" with scenarios {
  scenarios.run(main, autostart: false, () => {
    copies = [start_command("case", has_terminal: true), start_command("case", has_terminal: true)]
    wait(1s)
    expect copies.count(one => screen(one).contains("Press p to add")) == 1
    expect copies.count(one => one.exit_code() == 1 and screen(one).contains("already open")) == 1
  })
}

test "a file that's changed from outside isn't overwritten, and the work is rescued"
    with scenarios {
  scenarios.run(main, autostart: false, () => {
    program = open("case")
    write_file("case/outline.json", nobody)
    press(program, "pAnn\r", "Not saved: outline.json was changed by something else")
    expect quit(program) == 1 and saved_people("rescued-1.json") == ["Ann"]
    expect read_file("case/outline.json") == nobody
  })
}

test "a full disk is shown until there's room, and then the outline is saved" with scenarios {
  scenarios.run(main, autostart: false, () => {
    program = open("case")
    main_host().edit_disk(disk => disk.free_bytes = 0)
    press(program, "pAnn\r", "Not saved")
    main_host().edit_disk(disk => disk.free_bytes = 1 << 20)
    expect becomes_true(2s, () => not screen(program).contains("Not saved"))
    expect saved_people() == ["Ann"]
  })
}

test "a file that isn't an outline is left alone" with scenarios {
  scenarios.run(main, autostart: false, () => {
    write_file("case/outline.json", "shopping list")
    program = start_command("case", has_terminal: true)
    expect program.wait_for_exit(1s) == 1 and screen(program).contains("can't read outline.json")
    expect read_file("case/outline.json") == "shopping list"
  })
}

test "it says so if there's no terminal" with scenarios {
  scenarios.run(main, autostart: false, () => {
    outcome = run_command("case")
    expect outcome.exit_code == 1 and outcome.stderr.contains("can't use the terminal")
  })
}

test "w writes the report for the reading that's on the screen, or says why it can't"
    with scenarios {
  scenarios.run(main, autostart: false, () => {
    program = open("")
    press(program, "/heron\r w", "are in practice/findings.txt.")
    written = read_file("practice/findings.txt") else panic("there's no report")
    expect written.contains("Kestrel Ports\n=============\nControl: Ivo Brandt ?\n")
    expect written.contains(
      "Ports: 3 readings\n\nControl\n  ? Ivo Brandt in 1 of 3\n    this reading"
    )

    main_host().edit_disk(disk => disk.free_bytes = 0)
    press(program, " w", "The report wasn't written")
    expect read_file("practice/findings.txt") == written
  })
}

test "looking at comparisons writes no file, and a chosen reading is saved" with scenarios {
  scenarios.run(main, autostart: false, () => {
    program = open("")
    for name in ["Tidewater Leasing", "Saltmarsh Finance", "Northgate Capital"] {
      // The d is typed ahead, and mustn't reach the outline.
      press(program, "/{name}\rvd", "{name}: ")
      press(program, "\x1b", "q quit")
    }

    press(program, "u", "There's nothing to undo.")
    wait(1s)
    expect ["outline.json", "findings.txt"].all(name => read_file("practice/{name}") is none)

    press(program, "/kestrel\rv{"\x1b[B".repeat(3)}\r", "Control: Ivo Brandt ?")
    wait(1s)
    saved = outline_file.decode(read_file("practice/outline.json") else panic("it isn't saved"))
    guess = saved.party(id_of(saved, "Blue Heron Nominees")).register.stakes[0]
    expect guess.candidates().map(id => saved.name(id))
      == ["Ivo Brandt", "Dario Quill", "Marta Voss"]
  })
}

test "Alt-D in a form deletes a word, and not the holding" with scenarios {
  scenarios.run(main, autostart: false, () => {
    program = open("case")
    press(program, "pAnn\raAcme\r60\rDraft return\r", "60% Acme")
    press(program, "e\t\t\x01\x1bdAnnual\r", "60% Acme · 40% unknown · Annual return")
  })
}

test "the report isn't written over the outline through a link" with scenarios {
  scenarios.run(main, autostart: false, () => {
    write_file("case/outline.json", nobody)
    make_link("case/findings.txt", "outline.json")
    program = open("case")
    program.type_text("w")
    wait(1s)
    expect read_file("case/outline.json") == nobody
    expect screen(program).contains("The report wasn't written: findings.txt and outline.json are")
  })
}

test "work that can't be saved is in a rescue file when the window closes" with scenarios {
  scenarios.run(main, autostart: false, () => {
    program = open_with_ann()
    write_file("case/outline.json", just_zed)
    program.type_text("pBo\r")
    wait(1s)
    expect saved_people("rescued-1.json") == ["Ann", "Bo"]
    warning = copy screen(program).lines()[0]
    expect warning.starts_with("Not saved") and warning.contains("rescued-1.json")

    add_person(program, "Cy")
    program.signal(:hup)
    expect program.wait_for_exit(5s) == 129
    expect saved_people("rescued-1.json") == ["Ann", "Bo", "Cy"]
    expect read_file("case/rescued-2.json") is none and read_file("case/outline.json") == just_zed

    write_file("other/outline.json", read_file("case/rescued-1.json") else panic("it's gone"))
    reopened = screen(open("other"))
    expect ["Ann", "Bo", "Cy"].all(name => reopened.contains(name))
  })
}

table Target    | file: Str {
  outline       | "outline.json"
  first_rescue  | "rescued-1.json"
  second_rescue | "rescued-2.json"
}

// What the reporter does, and what happens to the folder meanwhile.
type Event =
  | add_person
  | pause
  | replace(Target)
  | delete(Target)
  | protect(Target)
  | fill_disk
  | make_room

table Exit  | code_if_saved: Int | code_if_not: Int {
  quit      | 0                  | 1
  ctrl_c    | 130                | 1
  hang_up   | 129                | 129
  terminate | 143                | 143
}

fn end(program: HostProcess, exit: Exit) -> Int? {
  match exit {
    :quit => program.type_text("q")
    :ctrl_c => program.type_text("\x03")
    :hang_up => program.signal(:hup)
    :terminate => program.signal(:term)
  }

  program.wait_for_exit(5s)
}

// Returns the contents of each file in the folder, by its name.
fn folder_contents() -> Map<Text, Text> {
  main_host().edit_disk(disk => Map.of_pairs(disk.files.filter_map((path, bytes) => {
    (Text(try path.strip_prefix("case/")), bytes.utf8_lossy())
  })))
}

fn set_mode(path: Path, mode: u16) {
  main_host().edit_disk(disk => with Fs, Disk, FileInfo, FileControl = edit disk {
    file_details.chmod(path, mode) catch e { panic("{e}") }
  })
}

// A run of the program. `theirs` are the files that others have left in the folder.
type Trial { program: HostProcess, people: List<Text> = ["Ann"], theirs: Map<Text, Text> = Map() }

fn Trial.play(edit self, event: Event) {
  match event {
    :add_person => {
      name = "Person {@people.size}"
      add_person(@program, name)
      @people.push(name)
    }
    :pause => wait(300ms)
    :replace(target) => {
      write_file("case/{target.file}", just_zed)
      @theirs[target.file] = just_zed
    }
    :delete(target) => {
      remove_file("case/{target.file}")
      _ = @theirs.swap_remove(target.file)
    }
    :protect(target) => if folder_contents().has(target.file) {
      set_mode("case/{target.file}", 0o444)
    }
    :fill_disk => main_host().edit_disk(disk => disk.free_bytes = 0)
    :make_room => main_host().edit_disk(disk => disk.free_bytes = 1 << 20)
  }
}

test "whatever befalls the files, the work ends up in one, and nobody else's is overwritten" (
  earlier: List<Event>,
  later: List<Event>,
  exit: Exit,
) with scenarios {
  scenarios.run(main, autostart: false, () => {
    var trial = Trial { program: open_with_ann() }
    for event in earlier.first_items(12) + [:add_person] { trial.play(event) }
    for event in later.first_items(6) + [:make_room] { trial.play(event) }

    code = end(trial.program, exit)
    files = folder_contents()
    for name, contents in trial.theirs { expect files.get(name) == contents }

    complete = files.keys().filter(name => people_in(files[name]) == trial.people)
    expect not complete.is_empty()
    expect not trial.program.stdout().contains(`"people"`)
    if complete.has("outline.json") {
      expect code == exit.code_if_saved
    } else {
      expect code == exit.code_if_not
      expect complete.any(name => screen(trial.program).contains(name))
    }
  })
}

test "the outline is printed only if the rescue file is out of date too" with scenarios {
  scenarios.run(main, autostart: false, () => {
    program = open_with_ann()
    write_file("case/outline.json", just_zed)
    press(program, "pBo\r", "Kept in rescued-1.json")
    set_mode("case", 0o555)
    is_out_of_date = each(true, false)
    if is_out_of_date { program.type_text("pCy\r") }
    wait(1s)
    expect screen(program).contains("rescued-1.json") != is_out_of_date

    expect quit(program) == 1 and saved_people("rescued-1.json") == ["Ann", "Bo"]
    expect program.stdout().contains(`"people": [`) == is_out_of_date
    expect screen(program).contains("rescued-1.json") != is_out_of_date
  })
}

test "saving goes back to outline.json when it can, and then to the same rescue file"
    with scenarios {
  scenarios.run(main, autostart: false, () => {
    program = open_with_ann()
    write_file("case/outline.json", just_zed)
    press(program, "pBo\r", "Kept in rescued-1.json")
    write_file("case/outline.json", just_ann)
    expect becomes_true(1s, () => not screen(program).contains("Not saved"))
    expect saved_people() == ["Ann", "Bo"]

    write_file("case/outline.json", just_zed)
    press(program, "pCy\r", "Kept in rescued-1.json")
    expect saved_people("rescued-1.json") == ["Ann", "Bo", "Cy"]
  })
}

test "an earlier run's rescue file is left alone, even if it has the same work" with scenarios {
  scenarios.run(main, autostart: false, () => {
    for (name, last_keys) in [("rescued-1.json", ""), ("rescued-2.json", "pCy\r")] {
      program = open_with_ann()
      write_file("case/outline.json", just_zed)
      press(program, "pBo\r", "Kept in {name}")
      program.type_text(last_keys)
      expect quit(program) == 1
    }

    expect saved_people("rescued-1.json") == ["Ann", "Bo"]
    expect saved_people("rescued-2.json") == ["Ann", "Bo", "Cy"]
  })
}

test "a name isn't free if a folder or a broken link has it" with scenarios {
  scenarios.run(main, autostart: false, () => {
    write_file("case/rescued-1.json/note", "")
    make_link("case/rescued-2.json", "../gone")
    program = open_with_ann()
    write_file("case/outline.json", just_zed)
    press(program, "pBo\r", "Kept in rescued-3.json")
  })
}

fn check_one_rescue_file(replay: Str = "") {
  program = open_with_ann()
  write_file("case/outline.json", just_zed)
  simulate(
    only: [:error],
    replay: replay,
    () => for name in ["Bo", "Cy"] {
      program.type_text("p{name}\r")
      wait(300ms)
    },
  )

  expect quit(program) == 1 and saved_people("rescued-1.json") == ["Ann", "Bo", "Cy"]
  expect read_file("case/rescued-2.json") is none and read_file("case/outline.json") == just_zed
}

test "a disk error during a rescue doesn't leave a second rescue file" with scenarios {
  scenarios.run(main, autostart: false, () => check_one_rescue_file())
}

test "a rescue file is kept even if the disk can't say whether it was written" with scenarios {
  scenarios.run(
    main,
    autostart: false,
    () => check_one_rescue_file(
      "error(Disk.close, 2, failed(other)), error(Fs.stat_path, 4, failed(other))"
    ),
  )
}

test "a disk error at the last try doesn't lose the work, if there's a rescue file" with scenarios {
  scenarios.run(main, autostart: false, () => {
    program = open_with_ann()
    write_file("case/outline.json", just_zed)
    program.type_text("pBo\r")
    wait(300ms)
    add_person(program, "Cy")
    changes_before_error = each(0..12)
    main_host().edit_disk(disk => disk.failing_changes = [changes_before_error])
    expect end(program, :hang_up) == 129
    named = ["rescued-1.json", "rescued-2.json"].filter(name => screen(program).contains(name))
    expect named.map(name => saved_people(name)) == [["Ann", "Bo", "Cy"]]
  })
}

test "saved work that's been replaced is rescued at the end, under the lowest free name"
    with scenarios {
  scenarios.run(main, autostart: false, () => {
    earlier = ["case/rescued-1.json", "case/rescued-3.json"]
    for path in earlier { write_file(path, nobody) }
    program = open_with_ann()
    program.type_text("pBo\r")
    wait(1s)
    write_file("case/outline.json", just_zed)
    expect quit(program) == 1 and saved_people("rescued-2.json") == ["Ann", "Bo"]
    expect read_file("case/outline.json") == just_zed
    expect earlier.all(path => read_file(path) == nobody)
    expect screen(program).contains("so it's kept in rescued-2.json")
    expect not program.stdout().contains(`"people"`)
  })
}

test "saved work that's been deleted is written again at the end" with scenarios {
  scenarios.run(main, autostart: false, () => {
    program = open_with_ann()
    program.type_text("pBo\r")
    wait(1s)
    remove_file("case/outline.json")
    expect quit(program) == 0 and saved_people() == ["Ann", "Bo"]
    expect folder_contents().keys() == ["outline.json"]
  })
}

test "a run whose only change was undone still writes a deleted outline again" with scenarios {
  scenarios.run(main, autostart: false, () => {
    program = open("case")
    program.type_text("pAnn\ru")
    wait(1s)
    expect saved_people().is_empty()
    remove_file("case/outline.json")
    expect quit(program) == 0
    expect folder_contents()["outline.json"].words().list().join("") == nobody
  })
}

test "if the folder is renamed, there's no rescue file, and the outline is printed" with scenarios {
  scenarios.run(main, autostart: false, () => {
    program = open("first")
    program.type_text("pAnn\r")
    wait(1s)
    rename_folder("first", "case")
    press(program, "pBo\r", "Not saved")
    expect not screen(program).contains("rescued-")

    expect quit(program) == 1
    expect program.stdout().words().list().join("").contains(`{"people":["Ann","Bo"],`)
    expect folder_contents().keys() == ["outline.json"] and saved_people() == ["Ann"]
  })
}

test "a run that changed nothing writes nothing" with scenarios {
  scenarios.run(main, autostart: false, () => {
    program = open_with_ann()
    write_file("case/outline.json", just_zed)
    expect quit(program) == 0 and folder_contents() == Map.of_pairs([("outline.json", just_zed)])
  })
}

test "saved work that's still there needs no writing at the end" with scenarios {
  scenarios.run(main, autostart: false, () => {
    program = open_with_ann()
    program.type_text("pBo\r")
    wait(1s)
    set_mode("case", 0o555)
    expect quit(program) == 0 and saved_people() == ["Ann", "Bo"]
  })
}

test "the report isn't written over a rescue file through a link" with scenarios {
  scenarios.run(main, autostart: false, () => {
    write_file("case/rescued-2.json", just_zed)
    make_link("case/rescued-1.json", each("../gone", "rescued-1.json"))
    make_link("case/findings.txt", "rescued-2.json")
    program = open("case")
    program.type_text("w")
    wait(1s)
    expect read_file("case/rescued-2.json") == just_zed
    expect screen(program).contains("wasn't written: findings.txt and rescued-2.json are")
  })
}

test "a rescue file is written again if it's deleted, and given up if it's no longer ours"
    with scenarios {
  scenarios.run(main, autostart: false, () => {
    (event, name): (Event, Text) = each(
      (:delete(:first_rescue), "rescued-1.json"),
      (:replace(:first_rescue), "rescued-2.json"),
      (:protect(:first_rescue), "rescued-2.json"),
    )

    var trial = Trial { program: open_with_ann() }
    steps: List<Event> = [:replace(:outline), :add_person, :pause, event, :add_person, :pause]
    for step in steps { trial.play(step) }
    expect screen(trial.program).contains("Kept in {name}") and saved_people(name) == trial.people
    for theirs, contents in trial.theirs { expect read_file("case/{theirs}") == contents }
  })
}

// Opens two spellings of one company, and goes as far as the question.
fn ask_to_merge_kestrels() -> HostProcess {
  write_file("case/outline.json", outline_file.encode(two_kestrels()))
  program = open("case")
  press(program, "/ltd\rr\x15kestrel ports\r", "Merge Kestrel Ports Ltd into Kestrel Ports?")
  program
}

test "a merge that's undone and redone is still there when the folder is reopened" with scenarios {
  scenarios.run(main, autostart: false, () => {
    first = ask_to_merge_kestrels()
    press(first, "yu/dock\r", "Control: Kestrel Ports Ltd")
    press(first, "U/dock\r", "Control: Ann")
    expect quit(first) == 0

    second = open("case")
    press(second, "/dock\r", "Profits: Ann 33% · Bo 12% · unknown 55%")
    expect not screen(second).contains("Ltd")
  })
}

test "a merge that's canceled writes nothing" with scenarios {
  scenarios.run(main, autostart: false, () => {
    program = ask_to_merge_kestrels()

    // Any save would bring it back.
    remove_file("case/outline.json")
    program.type_text("\x1b")
    wait(1s)
    press(program, "u", "There's nothing to undo.")
    expect quit(program) == 0 and folder_contents().is_empty()
  })
}

test "a person who's merged away is in neither the report nor the saved outline" with scenarios {
  scenarios.run(main, autostart: false, () => {
    program = open("")
    press(program, "pI. Brandt\raKestrel Ports\r5\rTip\r", "I. Brandt")
    press(program, "/I. Brandt\rr\x15Ivo Brandt\r", "Merge I. Brandt into Ivo Brandt?")
    press(program, "yw", "findings.txt")

    report = read_file("practice/findings.txt") else panic("there's no report")
    saved = read_file("practice/outline.json") else panic("there's no outline")
    expect not report.contains("I. Brandt") and not saved.contains("I. Brandt")
    expect report.contains("""
      Kestrel Ports
      =============
      Control: Marta Voss ?
      Profits: Ivo Brandt 40% · Lena Okafor 18.975% · Marta Voss 17.53% ? · unknown 23.495% ?

      """)
    press(program, "/kestrel\rv", "? Ivo Brandt 40% to 55% (by the filings alone 40%)")
  })
}

test "an older outline opens with its clashing names numbered, says so, and isn't written"
    with scenarios {
  scenarios.run(main, autostart: false, () => {
    older = `{"people":["Ann","unknown"],"companies":["Yıldız","YILDIZ"],"holdings":[`
      + `{"owner":"Ann","company":"Yıldız","profits":"70%","source":"Filing"},`
      + `{"owner":"unknown","company":"YILDIZ","profits":"60%","source":"Filing"}]}`
    write_file("case/outline.json", older)
    program = open("case")
    press(program, "", "2 names were changed")
    press(program, "/Yıldız\r", "Control: Ann")
    press(program, "/YILDIZ (2)\r", "Control: unknown (2)")
    press(program, "", "Profits: unknown (2) 60% · unknown 40%")
    wait(1s)
    expect quit(program) == 0 and folder_contents() == Map.of_pairs([("outline.json", older)])
  })
}

test "the report has no trace of direction marks, and keeps a Persian name whole" with scenarios {
  scenarios.run(main, autostart: false, () => {
    persian = "علی\u{200c}رضا"
    program = open("case")
    press(program, "pAnn\raKestrel Ports\u{200e}\r60\rRegister \u{202a}12345\u{202c}\r", "60%")
    press(program, "p{persian}\raKestrel Ports\r5\rTip\rw", "findings.txt")

    files = folder_contents()
    written = files["findings.txt"]
    expect written.contains("\nKestrel Ports\n=============\nControl: Ann\n")
    expect written.contains("Ann in Kestrel Ports: Register 12345\n")
    expect not written.contains("\u{fffd}")
    expect written.contains(persian) and files["outline.json"].contains(persian)
  })
}
