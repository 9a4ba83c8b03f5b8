// The folder that holds one investigation's files.
import io
import system
import tasks
import ./findings { Findings }
import ./outline { Outline }
import ./outline_file { Decoded }
import ./page { Line }
import ./register { PartyId }
import ./report

// How long a save waits for another of the same file.
const time_to_wait = 1s

// A file that this run keeps up to date, unless something else changes it.
type KeptFile {
  name: Text,
  path: Path,
  // What it may hold if nobody else has touched it: the last contents that were read or saved, and
  // those of any later saves, which may have been written although they failed.
  expected: List<Frozen<List<u8>>> = [],
  // Whether the latest save succeeded.
  is_saved: Bool = false,
}

pub type Workspace { folder: Path, outline: KeptFile, rescued: KeptFile? = none }

pub data ChangedElsewhere { name: Text }

ChangedElsewhere is Shown {
  fn text(self) -> LogLine {
    "{system.unquoted_line(@name)} was changed by something else"
  }
}

pub data LinkedToOutline { name: Text }

LinkedToOutline is Shown {
  fn text(self) -> LogLine {
    "findings.txt and {system.unquoted_line(@name)} are the same file"
  }
}

fn KeptFile.save(edit self, bytes: [u8]) {
  // What's saved already needs no writing, so it doesn't matter if the disk has since filled up.
  if @is_saved and @expected[0].value == bytes and holds(@path, bytes) { return }

  attempt = Frozen.of(copy bytes)
  @expected.push_unique(attempt)
  @is_saved = false
  io.update(@path, wait: time_to_wait, found => {
    if found is some(there) and not @expected.any(ours => ours.value == there) {
      fail ChangedElsewhere { name: @name }
    }

    bytes
  })

  @expected = [attempt]
  @is_saved = true
}

// A file that can't be read isn't known to hold anything. Reading a pipe could wait forever.
fn holds(path: Path, bytes: [u8]) -> Bool {
  (io.stat(path)?.kind == :file and io.read(path) == bytes) catch _ { false }
}

// Returns the saved outline too, if there is one.
pub fn open(folder: Path) -> (Workspace, Decoded?) {
  var file = KeptFile { name: "outline.json", path: "{folder}/outline.json" }
  contents = io.read(file.path) catch io.Error { reason: :missing, .. } {
    return (Workspace { folder, outline: file }, none)
  }

  saved = outline_file.decode(contents)
  file.expected.push(Frozen.of(contents))
  (Workspace { folder, outline: file }, saved)
}

pub fn Workspace.save(edit self, outline: Outline) { @outline.save(outline_file.encode(outline)) }

// Saves the outline in this run's rescue file, and returns that file's name.
pub fn Workspace.rescue(edit self, outline: Outline, is_last_try: Bool = false) -> Text {
  bytes = outline_file.encode(outline).into_bytes()
  edit file = @rescued else return @start_rescue_file(bytes)
  file.save(bytes) catch e {
    // A disk's trouble is waited out while there's time, or each try could leave another file.
    may_pass = e is io.Error(problem)
      and (problem.reason.is_transient() or problem.reason is :other | :canceled)
    if may_pass and not is_last_try { fail e }
    return @start_rescue_file(bytes)
  }

  file.name
}

fn Workspace.start_rescue_file(edit self, bytes: [u8]) -> Text {
  taken = Set.of(io.list_names(@folder))
  var number = 0
  loop {
    number += 1
    name = "rescued-{number}.json"
    if taken.has(name) { continue }

    file = KeptFile { name, path: "{@folder}/{name}", expected: [Frozen.of(copy bytes)] }
    io.save_new(file.path, bytes, time_to_wait) catch e {
      if e.reason is :exists { continue }

      // It may have been written although that failed.
      may_exist = io.exists(file.path) catch _ { true }
      if may_exist { @rescued = file }
      fail e
    }

    @rescued = KeptFile { ..file, is_saved: true }
    return name
  }
}

// Returns the name of the file, to show to the reporter.
pub fn Workspace.write_report(
  self,
  findings: Findings,
  comparisons: Map<PartyId, List<Line>>,
) -> Text {
  path: Path = "{@folder}/findings.txt"
  if io.is_same_file(path, @outline.path) { fail LinkedToOutline { name: @outline.name } }
  for name in io.list_names(@folder).filter(one => one.starts_with("rescued-")) {
    // A link that loops or leaves the folder can't be followed, and the report can't go there.
    is_same = io.is_same_file(path, "{@folder}/{name}") catch io.Error {
      reason: :denied | :invalid,
      ..,
    } {
      false
    }

    if is_same { fail LinkedToOutline { name } }
  }

  io.save_with(path, add => report.write(findings, comparisons, piece => {
    // A closed window stops a long report, so that there's still time for the last save.
    if not tasks.yield_now() { fail io.error(path, :canceled) }
    add(piece)
  }))

  path.display()
}
