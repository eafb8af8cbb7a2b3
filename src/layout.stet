// Decides which file of the saved folder each range goes in, and where.
import ./folders { FileId }
import ./report { Coverage, Item, Read, Report, SavedFile }

const max_name_chars = 100

// Returns the report as it will be once the ranges of the `intact` files are saved in `folder`.
pub fn place(found: Report, intact: Set<FileId>, folder: Str) -> Report {
  var services = List<Coverage>(), number = 0
  for coverage in found.services {
    (reading_list, size) = with_offsets(coverage.reading_list, intact)
    var saved_as: SavedFile? = none
    if size > 0 {
      number += 1
      saved_as = SavedFile { name: file_name(number, coverage.service), size }
    }

    services.push(Coverage { ..coverage, reading_list, saved_as })
  }

  Report { ..found, services, saved_in: folder }
}

// Also returns the size of the file.
fn with_offsets(items: [Item], intact: Set<FileId>) -> (List<Item>, Int) {
  var placed = List<Item>(), size = 0
  for item in items {
    if item is :read(each) and intact.has(each.id) {
      placed.push(:read(Read { ..each, saved_at: size }))
      size += each.bytes.size()
    } else {
      placed.push(item)
    }
  }

  (placed, size)
}

fn file_name(number: Int, service: Str) -> Text {
  var name = "{number.zero_pad(3)}-"
  for char in (service.cut_last('/').1 else service).char_list().first_items(max_name_chars) {
    name.push_char(if char is 'a'..='z' | 'A'..='Z' | '0'..='9' | '.' | '-' { char } else { '_' })
  }

  name
}
