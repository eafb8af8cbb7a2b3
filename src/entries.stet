// One file of a listing, with all the names that it was found by.
import io
import system { FileKind }
import unix { Metadata }

// This stays the same when a file is renamed.
pub data FileId { device: Int, inode: Int }

pub fn FileId.of(stat: io.Stat) -> FileId { FileId { device: stat.device, inode: stat.inode } }

pub fn FileId.of_details(details: Metadata) -> FileId {
  FileId { device: details.device, inode: details.inode }
}

// The file is opened by `path`, which the report spells as `name`. `real_name` is the same from /,
// with no links on the way. It `is_excluded` if each name that could open it matches a pattern.
pub data Entry {
  id: FileId,
  kind: FileKind,
  path: Path,
  name: Text,
  real_name: Text,
  is_excluded: Bool,
  aliases: List<Alias> = [],  // its other names, in the order that they were found
}

pub data Alias { name: Text, is_excluded: Bool }

// Returns its own name, and then the others.
pub fn Entry.names(self) -> List<Str> {
  var names: List<Str> = [@name]
  for alias in @aliases { names.push(alias.name) }
  names
}

pub fn Entry.excluded_names(self) -> List<Text> {
  others = @aliases.filter_map(alias => if alias.is_excluded { copy alias.name } else { none })
  if @is_excluded { [copy @name] + others } else { others }
}

// Takes in the names of another entry that stands for the same file. The file is opened by the
// first name that isn't excluded, so `other` takes this one's place if only it can be opened.
pub fn Entry.merge(edit self, take other: Entry) {
  if @is_excluded and not other.is_excluded { swap(edit self, edit other) }
  for alias in [Alias { name: other.name, is_excluded: other.is_excluded }] + other.aliases {
    if alias.name != @name { @aliases.push_unique(alias) }
  }
}

// Every read of a log begins here. Fails with `changed` if the name has passed to another file
// since it was listed.
pub fn Entry.open(self) -> io.File {
  claim if @is_excluded { fails and io.open never called }

  if @is_excluded { fail io.error(@path, :denied) }
  file = io.open(@path)
  if FileId.of(file.stat()) != @id { fail file.error(:changed) }
  file
}
