// The folder that holds one investigation's files.
import io
import ./findings { Findings }
import ./outline { Outline }
import ./outline_file
import ./report

pub type Workspace {
  folder: Path,
  // What outline.json may hold if nobody else has touched it: the last contents that were read or
  // saved, and those of any later saves, which may have been written although they failed.
  expected: List<Frozen<List<u8>>>,
}

pub data ChangedElsewhere {}

ChangedElsewhere is Shown {
  fn text(self) -> LogLine {
    "outline.json was changed by something else while it was open"
  }
}

pub data LinkedToOutline {}

LinkedToOutline is Shown {
  fn text(self) -> LogLine { "findings.txt and outline.json are the same file" }
}

fn outline_path(folder: Path) -> Path { "{folder}/outline.json" }

// Returns the saved outline too, if there is one.
pub fn open(folder: Path) -> (Workspace, Outline?) {
  contents = io.read(outline_path(folder)) catch io.Error { reason: :missing, .. } {
    return (Workspace { folder, expected: [] }, none)
  }

  saved = outline_file.decode(contents)
  (Workspace { folder, expected: [Frozen.of(contents)] }, saved)
}

pub fn Workspace.save(edit self, outline: Outline) {
  bytes = outline_file.encode(outline).into_bytes()
  attempt = Frozen.of(bytes)
  @expected.push_unique(attempt)
  io.update(outline_path(@folder), wait: 1s, found => {
    if found is some(there) and not @expected.any(ours => ours.value == there) {
      fail ChangedElsewhere {}
    }

    bytes
  })

  @expected = [attempt]
}

// Returns the name of the file, to show to the reporter.
pub fn Workspace.write_report(self, findings: Findings) -> Text {
  path: Path = "{@folder}/findings.txt"
  if io.is_same_file(path, outline_path(@folder)) { fail LinkedToOutline {} }
  io.save_with(path, add => report.write(findings, add))
  path.display()
}
