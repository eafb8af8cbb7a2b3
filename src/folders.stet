// Lists what's in the folders, with one entry for each file however many names it has.
import file_details
import io
import system { Disk, FsError }
import unix { FileInfo }
import ./entries { Entry, FileId }
import ./exclusions { Pattern }
import ./names { Catalog, tidy }

pub data Unlisted { name: Text, reason: FsError, is_excluded: Bool = false }

// `folders` has the real name of each folder that was found. `gone` has each path that the user
// named whose file has since left its folder.
pub data Listing {
  patterns: List<Pattern>,
  entries: Map<FileId, Entry> = Map(),
  unlisted: List<Unlisted> = [],
  folders: Map<FileId, Text> = Map(),
  gone: Set<Text> = Set(),
}

// Each root is a file or a folder. A link inside a folder isn't followed, but it counts as a name
// of its target if that's listed anyway, and isn't excluded.
pub fn list(roots: [Path], patterns: [Pattern]) -> Listing {
  var listing = Listing { patterns }
  for root in roots {
    _ = listing.add_root(root, root.display()) catch e { listing.add_failure(root.display(), e) }
  }

  // A link that's also a root has been followed.
  followed = Set.of(roots.map(root => tidy(root.display())))
  listing.entries.retain((_, entry) => {
    entry.kind is not :link or not entry.names().any(name => followed.has(tidy(name)))
  })

  listing.merge_links()
  listing
}

// Adds a file that was a root under its old name, which is then no failure if it's missing.
pub fn Listing.add_renamed(edit self, old_name: Str, path: Path, name: Str) {
  @unlisted.retain(each => each.name != old_name or each.reason is not :missing)
  _ = @add_root(path, name) catch e { @add_failure(name, e) }
}

// What may have had a service's lines, and couldn't be listed.
pub fn Listing.unseen(self) -> List<Unlisted> {
  @unlisted + @gone.map(name => Unlisted { name, reason: :missing })
}

pub fn Listing.catalog(self) -> Catalog {
  var catalog = Catalog.new()
  for _, entry in @entries {
    for name in entry.names() { catalog.add(name) }
    catalog.add_real_path(entry.name, entry.real_name)
  }

  for each in @unlisted { catalog.add(each.name) }
  catalog
}

// Returns whether a folder is one of those that were found, or is below one. Its id shows that if
// it's mounted in two places, and its name does if a folder on the way to it couldn't be listed.
pub fn Listing.takes_in(self, id: FileId, real_name: Str) -> Bool {
  @folders.has(id) or @folders.any((_, above) => real_name.starts_with("{above.trim_suffix("/")}/"))
}

fn Listing.add_root(edit self, root: Path, name: Str) {
  stat = io.stat(root) else fail io.error(root, :missing)

  // A deleted file that's named through /proc has no real path.
  real_name = io.real_path(root) catch io.Error { reason: :missing, .. } { copy name }
  @add(root, name, real_name, stat)
}

// Each name is looked up by itself, so that one that fails doesn't hide the others.
fn Listing.add_folder(edit self, folder: Path, folder_name: Str, real_name: Str) fails io.Error {
  var files: Set<Text>? = none  // only read if a name that matches can't be looked up
  for child in io.list_names(folder) {
    name = "{folder_name.trim_suffix("/")}/{child}"
    path: Path = "{folder}/{child}"
    _ = {
      stat = io.stat_no_follow(path) else continue
      @add(path, name, "{real_name}/{child}", stat)
    } catch e {
      is_match = exclusions.matches(@patterns, child)
      if is_match and files is none { files = known_files_in(folder) }
      @add_failure(name, e, is_excluded: is_match and files?.has(child) == true)
    }
  }
}

// Returns the names that the folder itself says aren't folders. If I may not enter it, they can't
// be looked up, and these are the only calls that still give their kinds.
fn known_files_in(folder: Path) -> Set<Text> {
  var files = Set<Text>()
  :ok(handle) = Disk.open(:path(folder), :read, :private) else return files
  while FileInfo.read_names(handle, false) is :ok(batch) and not batch.is_empty() {
    for entry in batch {
      if entry.kind is not :folder | :unknown { files.add(system.decode_file_name(entry.name)) }
    }
  }

  files
}

fn Listing.add_failure(edit self, name: Str, failure: io.Error, is_excluded: Bool = false) {
  @unlisted.push(Unlisted { name, reason: failure.reason, is_excluded })
}

fn Listing.add(edit self, path: Path, name: Str, real_name: Str, stat: io.Stat) fails io.Error {
  id = FileId.of(stat)
  if stat.kind is :folder {
    @folders[id] = real_name
    return @add_folder(path, name, real_name)
  }

  is_excluded = exclusions.matches(@patterns, name)
  found = Entry { id, kind: stat.kind, path, name, real_name, is_excluded }
  if edit @entries.get(id) is some(entry) { entry.merge(found) } else { @entries[id] = found }
}

// Any other link stays an entry of its own, and is reported as one.
fn Listing.merge_links(edit self) {
  var ids = Map<Text, FileId>()
  for id, entry in @entries {
    if entry.kind is :file and not entry.is_excluded {
      for name in entry.names() { ids[name] = id }
    }
  }

  for link in @entries.values().filter(entry => entry.kind is :link) {
    id = ids.get(target_name(link) else continue) else continue
    edit target = @entries.get(id) else panic("a file is never removed")
    target.merge(link)
    _ = @entries.swap_remove(link.id)
  }
}

// The target is only compared with the listed names, so that nothing outside the roots is touched.
fn target_name(link: Entry) -> Text? {
  target = system.decode_file_name(file_details.link_target(link.path) catch _ { return none })
  if target.starts_with("/") { return target }
  "{names.split_path(link.name).0}{target.trim_prefix("./")}"
}
