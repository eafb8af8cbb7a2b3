// The folder that --save names. This is the only module that changes anything on a disk.
import error
import file_details
import file_trees { TreeWriter }
import io
import system
import unix { FileInfo }
import ./entries { FileId }
import ./folders

// `name` is the path as the user wrote it, and `limit` is the most that the ranges may add up to.
pub data Destination { path: Path, name: Text, limit: Int }

const decimal = ascii_set_where(c => c is '0'..='9')
const units: List<(Text, Int)> = [("", 1), ("K", 1 << 10), ("M", 1 << 20), ("G", 1 << 30)]

// Reads a size such as 4096 or 200M. One that's too large to count is as good as no limit.
pub fn parse_limit(written: Str) -> Int? {
  end = written.skip(0, decimal)
  (digits, letter) = (written[..end], written[end..])
  (_, unit) = try units.first_where(each => each.0 == letter)
  if digits.is_empty() { return none }
  digits.to_int()?.checked_mul(unit) else Int.max_value()
}

pub table Refusal | message: Str {
  exists          | "already exists"
  no_parent       | "can't be made, since its parent folder is missing"
  inside          | "would be inside a folder that's being surveyed"
  leftover        | "would clear away a killed save of that name, and you're surveying what's inside"
}

pub fn Destination.refusal(self, roots: [Path]) -> Refusal? {
  // Any other way to look at the parent would need it to be in the program's limits.
  parent = match FileInfo.open_parent(@path, :read) {
    :ok(handle) => handle
    :failed(:missing | :not_folder) => return :no_parent
    :failed(reason) => fail io.error(@path, reason)
  }

  if io.stat_no_follow(@path) is not none { return :exists }
  real_name = match FileInfo.real_path_of(parent) {
    :ok(name) => name
    :failed(reason) => fail io.error(@path, reason)
  }

  id = FileId.of_details(file_details.metadata_of(parent))
  listing = folders.list(roots, patterns: [])  // An excluded file mustn't be cleared away either.
  if listing.takes_in(id, real_name) { return :inside }

  last_part = system.decode_file_name((try @path.name()).bytes)
  temporary = "{real_name.trim_suffix("/")}/.partial-tree-of-{last_part}/"
  if listing.entries.any((_, entry) => entry.real_name.starts_with(temporary)) {
    :leftover
  } else {
    none
  }
}

const private_tree = system.TreeOptions {
  max_total_bytes: system.no_limit,
  max_entries: system.no_limit,
  mode: 0o600,
}

// Makes the folder, which appears whole or not at all, and which only the user can read.
pub fn Destination.create<E>(self, fill: fn(edit TreeWriter) fails E | error.Error) {
  claim never uses files except [files.read, file_trees.save_tree_with, TreeWriter.add_file]
  claim before file_trees.save_tree_with(made, options, _) {
    made.display() == @path.display()
      and options.mode == 0o600
      and not (options.replace_target or options.allow_empty_target)
  }

  var has_begun = false
  file_trees.save_tree_with(@path, private_tree, tree => {
    has_begun = true
    fill(edit tree)
  }) catch error.Error(failure) {
    if has_begun { fail failure }

    // A failure this early can leave the temporary folder, which only another try removes. That has
    // to be a real one, since it may take the folder from a rival.
    file_trees.save_tree_with(@path, private_tree, fill)
  }
}

// If a `create` wrote `report`, and then only the sync of the new name failed, the folder is there.
pub fn Destination.clear_up(self, report: Str) {
  claim never uses files except [files.read, io.remove_tree]
  claim before io.remove_tree(removed, _) {
    removed.display() == @path.display() and Destination.has_report returned true
  }

  if @has_report(report) { io.remove_tree(@path) }
}

fn Destination.has_report(self, report: Str) -> Bool {
  saved = io.read("{@path}/report.txt") catch io.Error { reason: :missing | :not_folder, .. } {
    return false
  }

  saved == report.bytes
}
