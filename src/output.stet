// Saves a course's folder, in place of an earlier build but never of the teacher's own work.
import codec
import file_trees
import io
import sha256
import system
import ./materials { Materials }
import ./names

// Lists a fingerprint of each file that a build wrote, so that the next can tell if it's untouched.
pub const record_name = ".unfold"

// File managers leave these in any folder that they show.
pub const litter: List<Text> = [".DS_Store", "Thumbs.db", "desktop.ini"]

pub type Refusal = no_name | inside_sketch | would_lose(Text)

pub Refusal is Shown {
  fn text(self) -> Text {
    match self {
      :no_name => "OUT has to end in a folder's name, and not in . or .."
      :inside_sketch => "OUT has to be outside the sketch's folder"
      :would_lose(path) =>
        "{path} isn't as a build left it, and would be lost. Move it, or choose another OUT"
    }
  }
}

// The new folder takes the old one's place by name. `out` is as it was typed, since a Path drops
// the dot in `a/./`.
pub fn check_name(out: Str) {
  last = out.split('/').filter(name => not name.is_empty()).last() else fail Refusal.no_name
  if last is "." | ".." { fail Refusal.no_name }
}

// The folder appears whole or not at all.
pub fn save(materials: Materials, sketch: Path, out: Path) {
  // The next build would take it for a part of the program.
  if io.is_within(out, sketch) { fail Refusal.inside_sketch }

  seen = snapshot(out)
  check_replaceable(out)

  options = system.TreeOptions {
    max_total_bytes: Size.largest(),
    max_entries: Size.largest(),
    max_name_bytes: names.max_path_bytes,
    max_depth: names.max_depth,
    mode: 0o666,
    replace_target: true,
  }

  file_trees.save_tree_with(out, options, tree => {
    // These have to be there even with no file in them, as a first starter may be.
    for name in names.program_folders(materials.course.lessons) { tree.add_folder(name) }

    var record = ""
    materials.each_file((name, bytes) => {
      tree.add_file(name, add => add(bytes))
      record.add("{fingerprint(name, bytes)}\n")
    })

    tree.add_file(record_name, add => add(record))

    // Writing takes a while, and the teacher may have saved something meanwhile.
    if snapshot(out) != seen { check_replaceable(out) }
  })
}

// Tells whether a folder has changed, without reading its files.
fn snapshot(folder: Path) -> List<(Text, io.Stat)> {
  if not io.exists(folder) { return [] }
  io.walk(folder, _ => true).map(entry => (entry.name, entry.stat))
}

// Fails if there's a file in the folder that a build didn't write, or that has changed since.
fn check_replaceable(out: Path) {
  claim if succeeds {
    io.exists(out) returned false or any io.walk(folder, _, _) returned entries {
      folder == out and every entry in entries { can_be_spared(entry, out) }
    }
  }

  if not io.exists(out) { return }

  entries = io.walk(out, _ => true)
  record = io.read_text(record_path(out)) catch io.Error { reason: :missing, .. } { "" }
  written = Set.of(record.lines().map(line => "{line}"))
  for at, entry in entries {
    invariant every earlier in entries[..at] { can_be_spared(earlier, out) }

    if entry.stat.kind is :folder or entry.name == record_name or is_litter(entry.name) { continue }
    if entry.stat.kind is not :file
        or not written.has(fingerprint(entry.name, io.read(entry.path))) {
      fail Refusal.would_lose("{out}/{entry.name}")
    }
  }
}

// It holds nothing, or it has been read, and the record has that name with those contents.
spec fn can_be_spared(entry: io.WalkEntry, out: Path) -> Bool {
  entry.stat.kind is :folder
    or entry.name == record_name
    or is_litter(entry.name)
    or (entry.stat.kind is :file and any io.read(path, _) returned bytes {
      path == entry.path and any io.read_text(from, _) returned record {
        from == record_path(out) and record.lines().has(fingerprint(entry.name, bytes))
      }
    })
}

fn record_path(out: Path) -> Path { "{out}/{record_name}" }

fn is_litter(name: Str) -> Bool {
  litter.any(known => name == known or name.ends_with("/{known}"))
}

fn fingerprint(name: Str, bytes: [u8]) -> Text {
  var hash = sha256.Sha256.new()
  hash.add(name)
  hash.add([0])
  codec.hex(hash.digest_with(bytes))
}
