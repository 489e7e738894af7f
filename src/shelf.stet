// Keeps the journal in a folder.
import error
import io
import json
import settings
import ./journal { Journal }

pub fn usual_folder() -> Path {
  settings.path("XDG_DATA_HOME/hitch")
    else settings.path("HOME/.local/share/hitch")
    else fail error.other("HOME isn't set, so name the journal's folder with --journal")
}

// A conversation holds this from start to end, since its questions are about the map that it read.
pub fn reserve(folder: Path) -> io.Lock {
  io.make_private_folders(folder)
  io.lock("{folder}/", 0s) catch io.Error { reason: :busy, .. } {
    fail error.other("the journal is open in another window")
  }
}

// A journal that can't be read is an error, since starting a new one would write over it.
pub fn load(folder: Path) -> Journal {
  path: Path = "{folder}/journal.json"
  saved = io.read(path) catch io.Error { reason: :missing, .. } { return Journal.new() }
  json.decode_saved<Journal>(saved) catch e {
    fail error.other("{path} can't be read as a journal, and was left as it is: {e}")
  }
}

// The lock doesn't keep out a backup or a sync, so the file may no longer be the one that was read.
// If it has just gone, there's nothing to lose.
pub fn save(folder: Path, book: Journal, replacing: Journal) {
  found = load(folder)
  if found != replacing and found != Journal.new() {
    fail error.other("the journal was changed from elsewhere, so that wasn't saved. Start again")
  }

  io.save_private("{folder}/journal.json", json.encode(book))
}
