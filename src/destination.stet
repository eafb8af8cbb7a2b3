// The folder that --save names. This is the only module that changes anything on a disk.
import error
import file_trees { TreeWriter }
import system

// `name` is the path as the user wrote it.
pub data Destination { path: Path, name: Text }

// Makes the folder, which appears whole or not at all, and which only the user can read.
pub fn Destination.create<E>(self, fill: fn(edit TreeWriter) fails E | error.Error) {
  options = system.TreeOptions {
    max_total_bytes: system.no_limit,
    max_entries: system.no_limit,
    mode: 0o600,
  }

  file_trees.save_tree_with(@path, options, fill)
}
