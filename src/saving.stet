// Saves and loads the two files. One run's rules beside another's dictionary would spell nonsense,
// so the folder always holds the old pair, the new pair, or no dictionary at all.
import io
import system
import ./hunspell { Files }

pub type Destination {
  pub readonly aff: Path,
  pub readonly dic: Path,
  aff_draft: Path,
  dic_draft: Path,
  folder: Path,
}

pub fn Destination.new(folder: Path, name: Str) -> Destination {
  Destination {
    aff: "{folder}/{name}.aff",
    dic: "{folder}/{name}.dic",
    aff_draft: "{folder}/{name}.aff.draft",
    dic_draft: "{folder}/{name}.dic.draft",
    folder,
  }
}

pub fn Destination.would_overwrite(self, file: Path) -> Bool {
  [@aff, @dic, @aff_draft, @dic_draft].any(path => io.is_same_file(file, path))
}

fn Destination.remove_drafts(self) {
  io.remove(@aff_draft)
  io.remove(@dic_draft)
}

// io.lock logs a long wait, but a build that succeeds writes only its warnings on standard error.
type Silence {}

Silence is Log {
  fn line(self, _line: LogLine) {}
  fn record(self, _record: system.LogRecord) {}
  fn is_enabled(self, _level: system.LogLevel) -> Bool { false }
}

pub fn Destination.save(self, files: Files) {
  io.make_folders(@folder)
  _lock = with Log = Silence {} { io.lock("{@folder}/") }
  @remove_drafts()  // A run that was cut off may have left some.

  // Both are written in full first, so that a full disk leaves the old pair.
  io.stage(@aff, files.aff, at: @aff_draft)
  io.stage(@dic, files.dic, at: @dic_draft) catch e {
    @remove_drafts()
    fail e
  }

  io.remove(@dic)
  io.rename(@aff_draft, @aff)
  io.rename(@dic_draft, @dic)
}

// Returns none if a build replaced the files meanwhile. It removes the dictionary before it touches
// the rules, so they belong together if the dictionary is still there once they've been read.
pub fn load(aff: Path, dic: Path) -> Files? {
  opened = io.open(dic)
  files = Files {
    aff: io.read_text(aff),
    dic: opened.read_all().into_text() else fail opened.error(:not_utf8),
  }

  in_place = try io.stat(dic)
  if in_place.is_same_file(opened.stat()) { files } else { none }
}
