// The paths that the user named. A rotation gives a file's name to another, so this remembers the
// files that have had each one, and finds them under their new names.
import file_details
import io
import system { FileTime, Setting }
import unix { FileInfo, Metadata }
import ./entries { FileId }
import ./exclusions { Pattern }
import ./folders { Listing }
import ./names

pub type Roots { all: List<Root> }

// `has_missed` is for a path whose first file may have been rotated away before it was seen.
type Root { path: Path, folder: Path, files: List<Sighting> = [], has_missed: Bool = false }

// A file as it was last seen. `name` is how the report spells its `path`.
data Sighting { path: Path, name: Text, details: Metadata }

pub fn Roots.new(named: [Setting]) -> Roots {
  Roots { all: named.map(each => Root { path: "{each}", folder: "{each.parent_folder()}" }) }
}

pub fn Roots.paths(self) -> List<Path> { @all.map(root => copy root.path) }

// Takes the first look at each path, and fails if one is missing.
pub fn Roots.find_all(edit self) {
  var seen_at = Map<FileId, Path>()
  for edit root in @all {
    found = root.look() catch _ {
      if io.exists(root.path) { continue }  // It's a broken link, which the listing tells of.
      fail io.error(root.path, :missing)
    }

    file = found else continue
    root.files.push(file)

    // Two paths may be links to one file. Otherwise it moved here between the two looks.
    if seen_at.get(file.id()) is some(earlier) {
      root.has_missed = io.stat(earlier).map(FileId.of) != file.id()
    }

    seen_at[file.id()] = root.path
  }
}

// Lists what the paths name now, and each file that one of them has named before.
pub fn Roots.list(edit self, patterns: [Pattern]) -> Listing {
  var listing = folders.list(@paths(), patterns), neighbors = Neighbors {}
  for edit root in @all { root.follow(edit listing, edit neighbors) }
  listing
}

// Adds the files that no longer have this path to the listing, or else marks the path as gone.
fn Root.follow(edit self, edit listing: Listing, edit neighbors: Neighbors) {
  name = @path.display()
  current = @look() catch _ { none }  // The listing has the reason.
  var is_current_known = false
  for edit file in @files {
    if current is some(now) and now.is_still(file, listing.patterns) {
      (file, is_current_known) = (now, true)
    } else if neighbors.find(file, @folder, listing.patterns) is some(renamed) {
      listing.add_renamed(name, renamed.path, renamed.name)
      file = renamed
    } else if not exclusions.matches(listing.patterns, file.name) {
      listing.gone.add(name)
    }
  }

  if current is some(new) and not is_current_known { @files.push(new) }
  if @has_missed and not exclusions.matches(listing.patterns, name) { listing.gone.add(name) }
}

// Returns none for anything but a regular file.
fn Root.look(self) -> Sighting? {
  details = file_details.metadata(@path, follow: true) else fail io.error(@path, :missing)
  if details.kind is :file {
    Sighting { path: @path, name: @path.display(), details }
  } else {
    none
  }
}

fn Sighting.id(self) -> FileId { FileId.of_details(@details) }

// A deleted file's id soon passes to a new one, which was made after the old one's last change. If
// there's no telling when it was made, a file with another name mustn't have become smaller.
fn Sighting.is_still(self, before: Sighting, patterns: [Pattern]) -> Bool {
  claim if exclusions.matches(patterns, @name) { io.open never called }

  if @id() != before.id() { return false }
  if @details.changed == before.details.changed { return true }
  if not exclusions.matches(patterns, @name) and creation_of(@path) is some(created) {
    return created <= before.details.changed
  }

  @name == before.name or @details.size >= before.details.size
}

fn creation_of(path: Path) -> FileTime? {
  file = io.open(path) catch _ { return none }
  :ok(identity) = FileInfo.id_of(file.handle) else return none
  FileTime.from_nanos(try identity.created)
}

// The files in each folder that has been searched, which is only done once for a listing.
type Neighbors { by_folder: Map<Text, Map<FileId, List<Sighting>>> = Map() }

fn Neighbors.find(edit self, file: Sighting, folder: Path, patterns: [Pattern]) -> Sighting? {
  prefix = names.split_path(file.name).0
  edit files = @by_folder.get_or_insert_by(prefix, () => files_in(folder, prefix))
  links = (try files.get(file.id())).filter(link => link.is_still(file, patterns))

  // If it has several names, the new one is taken to be the most like the old.
  copy try links.max_by(link => {
    (not exclusions.matches(patterns, link.name), link.name.bytes.common_prefix(file.name).size)
  })
}

// What can't be looked up is left out, so a file that moved there is warned of.
fn files_in(folder: Path, prefix: Str) -> Map<FileId, List<Sighting>> {
  var files = Map<FileId, List<Sighting>>()
  children = io.list_names(folder) catch _ { return files }
  for child in children {
    path: Path = "{folder}/{child}"
    details = (file_details.metadata(path, follow: false) catch _ { none }) else continue
    file = Sighting { path, name: "{prefix}{child}", details }
    if details.kind is :file { files.get_or_insert(file.id(), []).push(file) }
  }

  files
}
