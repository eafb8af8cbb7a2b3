// Copies the ranges of a reading list into a new folder, along with the report.
import error
import io
import zone { Zone }
import ./destination { Destination }
import ./folders { FileId }
import ./json_report
import ./layout
import ./lines { Lines }
import ./logs { Log }
import ./report { Report }
import ./search { Range }
import ./text

// Nothing was saved, and the report says nothing of saving.
pub data Failed { report: Report, reason: Text }

// `logs` are those that `found` was built from. Returns the report that was saved.
pub fn save(found: Report, logs: Map<FileId, Log>, to: Destination, local: Zone) -> Report {
  total = found.services.sum(coverage => coverage.reads().sum(each => each.bytes.size()))
  if total > to.limit {
    reason = "the ranges add up to {total} bytes, and --save-limit is {to.limit}"
    fail Failed { report: found, reason }
  }

  saved = layout.place(found, Set.of(logs.keys()), to.name)
  write(saved, logs, to, local) catch e {
    reason = match e {
      error.Error(failure) => "{to.name}: {failure}"
      io.Error(failure) => failure.unquoted()
    }

    fail Failed { report: found, reason }
  }

  saved
}

fn write(saved: Report, logs: Map<FileId, Log>, to: Destination, local: Zone) {
  to.create(tree => {
    for coverage in saved.services {
      file = coverage.saved_as else continue
      tree.add_file(file.name, add => {
        for each in coverage.reads() {
          log = logs.get(each.id) else panic("each range is a log's")
          read_range(log.entry.open(), each.bytes, add)
        }
      })
    }

    tree.add_file("report.txt", add => add(text.render(saved, local)))
    tree.add_file("report.json", add => add(json_report.render(saved)))
  })
}

// Passes the range to `add` a piece at a time.
fn read_range<E>(file: io.File, range: Range, add: fn([u8]) fails E) {
  var source = Lines.new(file, range.end), at = range.start
  while at < range.end {
    piece = source.bytes_from(at, 1)
    add(piece)
    at += piece.size
  }
}
