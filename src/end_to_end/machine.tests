// The tests in this folder run the real main on a simulated machine, where waiting takes no time.
// These helpers work its terminal and its disk. Most outlines are in the folder "case".
import file_details
import system
import extra/tui
import server/scenarios {
  HostProcess, becomes_true, main_host, read_file, start_command, write_file,
}
import ../outline_file

pub const nobody = `{"people":[],"companies":[],"holdings":[]}`
pub const just_ann = `{"people":["Ann"],"companies":[],"holdings":[]}`
pub const just_zed = `{"people":["Zed"],"companies":[],"holdings":[]}`

pub fn screen(program: HostProcess) -> Text {
  var pane = tui.Pane.new(80, 24, 0)
  _ = pane.push(program.terminal_output().bytes)
  pane.frame(0).text()
}

// Types the keys, and waits for the screen to show the text.
pub fn press(program: HostProcess, keys: Str, expected: Str) {
  program.type_text(keys)
  expect becomes_true(2s, () => screen(program).contains(expected))
}

pub fn open(arguments: Str) -> HostProcess {
  program = start_command(arguments, has_terminal: true)
  press(program, "", "Outline")
  program
}

pub fn open_with_ann() -> HostProcess {
  write_file("case/outline.json", just_ann)
  open("case")
}

pub fn quit(program: HostProcess) -> Int? {
  program.type_text("q")
  program.wait_for_exit(5s)
}

pub fn people_in(contents: Str) -> List<Text> {
  outline_file.decode(contents).outline.parties.map((_, party) => party.name)
}

pub fn saved_people(name: Str = "outline.json") -> List<Text> {
  people_in(read_file("case/{name}") else panic("there's no {name}"))
}

// Returns the contents of each file in the folder, by its name.
pub fn folder_contents() -> Map<Text, Text> {
  main_host().edit_disk(disk => Map.of_pairs(disk.files.filter_map((path, bytes) => {
    (Text(try path.strip_prefix("case/")), bytes.utf8_lossy())
  })))
}

pub fn make_link(path: Path, target: Path) {
  main_host().edit_disk(disk => with Fs, Disk, FileInfo, FileControl = edit disk {
    file_details.make_symlink(target, path) catch e { panic("{e}") }
  })
}

pub fn set_mode(path: Path, mode: u16) {
  main_host().edit_disk(disk => with Fs, Disk, FileInfo, FileControl = edit disk {
    file_details.chmod(path, mode) catch e { panic("{e}") }
  })
}

pub fn rename_folder(from: Path, to: Path) {
  main_host().edit_disk(disk => with Fs, Disk, FileInfo, FileControl = edit disk {
    expect Fs.rename(:path(from), :path(to)) is :done
  })
}
