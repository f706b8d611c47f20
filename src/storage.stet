// Keeps a chart in a JSON file.
import io
import json { Json }
import system
import ./chart { Chart, Place, generations_of }
import ./family { Family, Refusal }
import ./generations

data SavedChart { family: Family, places: List<Place> }

SavedChart is Json { is_saved = true }

pub data Failure { message: LogLine }

// `contents` is what the file held when it was last read or written, or none if there was no file.
// A save that fails may still have reached the file, so its bytes are kept as `unconfirmed`.
pub type Store {
  path: Path,
  contents: List<u8>?,
  unconfirmed: List<u8>? = none,
  saved: Frozen<Chart>,
  has_tried_to_save: Bool = false,
}

pub fn Store.chart(self) -> read Chart { @saved }

// Says whether this chart is known to be in the file.
pub fn Store.holds(self, current: Chart) -> Bool { @unconfirmed is none and current == @chart() }

pub fn encode(current: Chart) -> Text {
  "{json.pretty(json.encode(SavedChart { family: current.family, places: current.places }))}\n"
}

// A file that was edited by hand has to keep every rule, but it may skip generation numbers.
fn decode(contents: [u8]) -> Chart {
  SavedChart { family, places } = json.decode_saved<SavedChart>(contents)
  levels = generations.without_gaps(generations_of(places))
  Chart.new(family, List.filled_by(places.size, id => Place {
    ..places[id],
    generation: levels[id],
  }))
}

// A missing file is an empty chart.
pub fn open(path: Path) -> Store {
  contents = io.read(path) catch e {
    if e.reason is :missing {
      return Store { path, contents: none, saved: Frozen.of(Chart.empty()) }
    }

    fail Failure { message: "can't read the chart: {e}" }
  }

  loaded = decode(contents) catch e {
    reason: LogLine = match e {
      json.Error(problem) => "{problem}"
      Refusal(refusal) => "{system.unquoted_line(refusal.message)}"
    }

    fail Failure { message: "that file doesn't hold a valid chart: {reason}" }
  }

  Store { path, contents, saved: Frozen.of(loaded) }
}

type ChangedElsewhere {}

pub fn Store.save(edit self, current: Chart) {
  if not @holds(current) { @write(current) }
}

// Ends a run. If that changed the chart, the file may have been deleted or replaced since.
pub fn Store.save_at_end(edit self, current: Chart) {
  if not @holds(current) or (@has_tried_to_save and not @is_file_unchanged()) { @write(current) }
}

// It only reads, so that a full disk doesn't fail a run whose chart is safe.
fn Store.is_file_unchanged(self) -> Bool {
  found = io.read(@path) catch e { return e.reason is :missing and @contents is none }
  found == @contents
}

// Refuses to write over what another program, or another copy of this one, has put in the file.
fn Store.write(edit self, current: Chart) {
  @has_tried_to_save = true
  contents = encode(current).into_bytes()
  io.update(@path, found => {
    if found is some(other) and other != @contents and other != @unconfirmed {
      fail ChangedElsewhere {}
    }

    @contents = found.map(bytes => copy bytes)
    @unconfirmed = contents
    contents
  }) catch e {
    fail Failure {
      message: match e {
        ChangedElsewhere(_) => "another program has changed the file"
        io.Error(problem) => "{problem}"
      },
    }
  }

  (@contents, @unconfirmed, @saved) = (contents, none, Frozen.of(current))
}
