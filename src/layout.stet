// Decides which file of the saved folder each range goes in, and where.
import ./entries { FileId }
import ./names
import ./report { Coverage, Item, Read, Report, SavedFile }

const max_name_chars = 100

// Returns the report as it will be once the ranges of the `intact` files are saved in `folder`.
pub fn place(found: Report, intact: Set<FileId>, folder: Str) -> Report {
  claim result.saved_in == folder
  claim (result.window, result.skipped, result.unsettled, result.excluded)
    == (found.window, found.skipped, found.unsettled, found.excluded)
  claim result.services.size == found.services.size
  claim every index, was in found.services { is_laid_out(result.services[index], was, intact) }

  var services = List<Coverage>(), number = 0
  for coverage in found.services {
    (reading_list, size) = with_offsets(coverage.reading_list, intact)
    var saved_as: SavedFile? = none
    if size > 0 {
      number += 1
      saved_as = SavedFile { name: file_name(number, coverage.service), size }
    }

    services.push(Coverage { ..coverage, reading_list, saved_as })
  }

  Report { ..found, services, saved_in: folder }
}

// Also returns the size of the file.
fn with_offsets(items: [Item], intact: Set<FileId>) -> (List<Item>, Int) {
  claim are_placed(result.0, items, intact) and result.1 == saved_size(items, intact)

  var placed = List<Item>(), size = 0
  for done, item in items {
    // The next range goes where the intact ones so far end.
    invariant placed.size == done and size == saved_size(items[..done], intact)

    if item is :read(each) and intact.has(each.id) {
      placed.push(:read(Read { ..each, saved_at: size }))
      size += each.bytes.size()
    } else {
      placed.push(item)
    }
  }

  (placed, size)
}

fn file_name(number: Int, service: Str) -> Text {
  var name = "{number.zero_pad(3)}-"
  for char in names.last_part(service).char_list().first_items(max_name_chars) {
    name.push_char(if char is 'a'..='z' | 'A'..='Z' | '0'..='9' | '.' | '-' { char } else { '_' })
  }

  name
}

spec fn saved_size(items: [Item], intact: Set<FileId>) -> Int {
  items.sum(item => if item is :read(each) and intact.has(each.id) {
    each.bytes.end - each.bytes.start
  } else {
    0
  })
}

// The row is what it was, but that an intact range has this offset.
spec fn is_placed(item: Item, was: Item, intact: Set<FileId>, offset: Int) -> Bool {
  if was is :read(before) and intact.has(before.id) {
    item is :read(now)
      and now.saved_at is some(at)
      and at == offset
      and now == Read { ..before, saved_at: now.saved_at }
  } else {
    item == was
  }
}

// Each intact range begins where those above it end.
spec fn are_placed(items: [Item], were: [Item], intact: Set<FileId>) -> Bool {
  items.size == were.size and every index in 0..were.size {
    is_placed(items[index], were[index], intact, saved_size(were[..index], intact))
  }
}

// The service has a file exactly if it has something to save, and the size is that of those ranges.
spec fn is_laid_out(coverage: Coverage, was: Coverage, intact: Set<FileId>) -> Bool {
  size = saved_size(was.reading_list, intact)
  (coverage.service, coverage.notes) == (was.service, was.notes)
    and are_placed(coverage.reading_list, was.reading_list, intact)
    and if coverage.saved_as is some(file) { file.size == size and size > 0 } else { size <= 0 }
}
