// One whole survey: lists the folders, examines each file and builds the report.
import zone { Zone }
import ./folders
import ./logs { Log }
import ./report { Report }
import ./search { Query }
import ./services

pub fn run(roots: [Path], local: Zone, query: Query, now: Moment) -> Report {
  listing = folders.list(roots)
  examined = listing.entries.map((_, entry) => {
    Log { entry, contents: logs.examine(entry, local, query) }
  })

  report.build(services.group(examined), listing.unlisted, query.window, now)
}
