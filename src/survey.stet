// One whole survey: lists the folders, examines each file and builds the report.
import zone { Zone }
import ./folders
import ./logs { Log }
import ./overlaps
import ./report { Report }
import ./search { Query }
import ./services

pub fn run(roots: [Path], local: Zone, query: Query, now: Moment) -> Report {
  listing = folders.list(roots)
  examined = listing.entries.map((_, entry) => {
    Log { entry, contents: logs.examine(entry, local, query) }
  })

  var grouped = services.group(examined)
  for edit service in grouped { overlaps.remove(edit service.logs, local, query) }
  report.build(grouped, listing.unlisted, query.window, now)
}
