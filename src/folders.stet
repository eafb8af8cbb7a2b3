// Lists what's in the folders, with one entry for each file however many names it has.
import io
import system { FileKind, FsError }

// This stays the same when a file is renamed.
pub data FileId { device: Int, inode: Int }

pub fn FileId.of(stat: io.Stat) -> FileId { FileId { device: stat.device, inode: stat.inode } }

// The first name is that of `path`.
pub data Entry { id: FileId, kind: FileKind, path: Path, names: List<Text> }

// Fails with `changed` if the name has passed to another file since it was listed.
pub fn Entry.open(self) -> io.File {
  file = io.open(@path)
  if FileId.of(file.stat()) != @id { fail file.error(:changed) }
  file
}

pub data Unlisted { name: Text, reason: FsError }

pub data Listing { entries: Map<FileId, Entry> = Map(), unlisted: List<Unlisted> = [] }

// Each root is a file or a folder. A link inside a folder isn't followed, but it counts as a name
// of its target if that's listed anyway.
pub fn list(roots: [Path]) -> Listing {
  var listing = Listing {}
  for root in roots {
    listing.add_root(root) catch e {
      listing.unlisted.push(Unlisted { name: root.display(), reason: e.reason })
    }
  }

  listing.merge_links()
  listing
}

fn Listing.add_root(edit self, root: Path) {
  stat = io.stat(root) else fail io.error(root, :missing)
  if stat.kind is not :folder { return @add(root, root.display(), stat) }

  folder = root.display().trim_suffix("/") + "/"
  found = io.walk(
    root,
    _ => true,
    (below, e) => {
      @unlisted.push(Unlisted { name: "{folder}{below}", reason: e.reason })
    },
  )

  for entry in found {
    if entry.stat.kind is not :folder { @add(entry.path, "{folder}{entry.name}", entry.stat) }
  }
}

fn Listing.add(edit self, path: Path, name: Str, stat: io.Stat) {
  id = FileId.of(stat)
  @entries.get_or_insert(id, Entry { id, kind: stat.kind, path, names: [] }).names.push_unique(name)
}

fn Listing.merge_links(edit self) {
  for link in @entries.values().filter(entry => entry.kind is :link) {
    // A link that leads nowhere, or out of its folder, stays an entry and is reported as one.
    target = (io.stat(link.path) catch _ { none }) else continue
    edit entry = @entries.get(FileId.of(target)) else continue
    for name in link.names { entry.names.push_unique(name) }
    @entries.retain((id, _) => id != link.id)
  }
}
