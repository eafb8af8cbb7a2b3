// Reads the ranges that are to be saved, from logs that may rotate meanwhile. Each is read twice:
// once for its checksum, soon after the search, and once to be copied.
import io
import xxh { Xxh64 }
import ./entries { Entry, FileId }
import ./folders { Listing }
import ./lines { Lines }
import ./logs { Change, Log }
import ./report { Read }
import ./request { Request }
import ./search { Range }

// The survey has to start again, because of what happened to this file.
pub data Interrupted { id: FileId, change: Change }

// A change to a log interrupts any round but the last, which saves what it can.
pub type Sources {
  logs: read Map<FileId, Log>,
  request: Request,
  is_last_round: Bool,
  checksums: Map<FileId, u64> = Map(),      // of the ranges that are still as the survey found them
  pub readonly changed: Set<Text> = Set(),  // the names of the files that didn't hold still
  relisted: Listing? = none,                // once a file has moved
}

pub fn Sources.new(logs: Map<FileId, Log>, take request: Request, is_last_round: Bool) -> Sources {
  Sources { logs, request, is_last_round }
}

pub fn Sources.intact(self) -> Set<FileId> { Set.of(@checksums.keys()) }

pub fn Sources.take_checksum(edit self, each: Read) {
  (checksum, change) = @read(each, _ => {})
  if checksum is some(sum) and change is not :shrank { @checksums[each.id] = sum }
  @note(each, change)
}

// If the range is still among the `intact` ones afterward, `add` was given exactly its bytes.
pub fn Sources.copy_range<E>(edit self, each: Read, add: fn([u8]) fails E) {
  (checksum, change) = @read(each, add)
  is_same = checksum == @checksums.get(each.id)
  if not is_same { _ = @checksums.swap_remove(each.id) }
  @note(each, if is_same or checksum is none { change } else { :shrank })
}

fn Sources.note(edit self, each: Read, change: Change) {
  if change is :intact { return }
  if not @is_last_round { fail Interrupted { id: each.id, change } }
  @changed.add(each.file)
}

// Returns the range's checksum if all of it could be read, and what had become of its file by then.
fn Sources.read<E>(edit self, each: Read, add: fn([u8]) fails E) -> (u64?, Change) {
  log = @logs.get(each.id) else panic("each range is a log's")
  file = @open(log.entry) else return (none, :moved)
  {
    checksum = read_range(file, each.bytes, add)
    if not log.is_still_in(file, @request.local) { return (checksum, :shrank) }
    _ = log.entry.open() catch _ { return (checksum, :moved) }
    (checksum, :intact)
  } catch io.Error(failure) {
    (none, if failure.reason is :changed { :shrank } else { :moved })
  }
}

// In the last round, a file that was renamed is looked for under its new name.
fn Sources.open(edit self, entry: Entry) -> io.File? {
  for is_listed_again in [false, true] {
    if is_listed_again { @relisted = @request.list_files() }
    latest = if @relisted is some(listing) { try listing.entries.get(entry.id) } else { entry }
    return latest.open() catch failure {
      if @is_last_round and failure.reason is :missing | :changed { continue }
      return none
    }
  }

  none
}

// Passes the range to `add` a piece at a time, and returns its checksum.
fn read_range<E>(file: io.File, range: Range, add: fn([u8]) fails E) -> u64 {
  var source = Lines.new(file, range.end), at = range.start, hash = Xxh64.new()
  while at < range.end {
    piece = source.bytes_from(at, 1)
    hash.add(piece)
    add(piece)
    at += piece.size
  }

  hash.digest()
}
