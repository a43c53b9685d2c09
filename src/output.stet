// Saves a course's folder.
import file_trees
import io
import system
import ./materials { Materials }

pub type Refusal = inside_sketch

// The folder appears whole or not at all.
pub fn save(materials: Materials, sketch: Path, out: Path) {
  // The next build would take it for a part of the program.
  if io.is_within(out, sketch) { fail Refusal.inside_sketch }

  options = system.TreeOptions {
    max_total_bytes: Size.largest(),
    max_entries: Size.largest(),
    mode: 0o666,
    allow_empty_target: true,
  }

  file_trees.save_tree_with(out, options, tree => {
    for name in materials.folders() { tree.add_folder(name) }
    materials.each_file((name, bytes) => tree.add_file(name, add => add(bytes)))
  })
}
