// What a merge leaves in the files.
import server/scenarios { HostProcess, read_file, remove_file, wait, write_file }
import ../helpers { two_kestrels }
import ../main
import ../outline_file
import ./machine { folder_contents, open, press, quit, screen }

// Opens two spellings of one company, and goes as far as the question.
fn ask_to_merge_kestrels() -> HostProcess {
  write_file("case/outline.json", outline_file.encode(two_kestrels()))
  program = open("case")
  press(program, "/ltd\rr\x15kestrel ports\r", "Merge Kestrel Ports Ltd into Kestrel Ports?")
  program
}

test "a merge that's undone and redone is still there when the folder is reopened" with scenarios {
  scenarios.run(main.main, autostart: false, () => {
    first = ask_to_merge_kestrels()
    press(first, "yu/dock\r", "Control: Kestrel Ports Ltd")
    press(first, "U/dock\r", "Control: Ann")
    expect quit(first) == 0

    second = open("case")
    press(second, "/dock\r", "Profits: Ann 33% · Bo 12% · unknown 55%")
    expect not screen(second).contains("Ltd")
  })
}

test "a merge that's canceled writes nothing" with scenarios {
  scenarios.run(main.main, autostart: false, () => {
    program = ask_to_merge_kestrels()

    // Any save would bring it back.
    remove_file("case/outline.json")
    program.type_text("\x1b")
    wait(1s)
    press(program, "u", "There's nothing to undo.")
    expect quit(program) == 0 and folder_contents().is_empty()
  })
}

test "a person who's merged away is in neither the report nor the saved outline" with scenarios {
  scenarios.run(main.main, autostart: false, () => {
    program = open("")
    press(program, "pI. Brandt\raKestrel Ports\r5\rTip\r", "I. Brandt")
    press(program, "/I. Brandt\rr\x15Ivo Brandt\r", "Merge I. Brandt into Ivo Brandt?")
    press(program, "yw", "findings.txt")

    report = read_file("practice/findings.txt") else panic("there's no report")
    saved = read_file("practice/outline.json") else panic("there's no outline")
    expect not report.contains("I. Brandt") and not saved.contains("I. Brandt")
    expect report.contains("""
      Kestrel Ports
      =============
      Control: Marta Voss ?
      Profits: Ivo Brandt 40% · Lena Okafor 18.975% · Marta Voss 17.53% ? · unknown 23.495% ?

      """)
    press(program, "/kestrel\rv", "? Ivo Brandt 40% to 55% (by the filings alone 40%)")
  })
}
