// One whole survey. A rotation moves lines from one file to another, so no file can be judged by
// itself. The folders are surveyed in rounds, until one passes in which the files did nothing but
// grow. A save is part of the round that it follows.
import tasks
import zone { Zone }
import ./continuations
import ./deletion
import ./destination { Destination }
import ./exclusions { Pattern }
import ./fingerprints { Fingerprint }
import ./folders { Entry, FileId, Listing }
import ./logs { Change, Log }
import ./overlaps
import ./report { Report }
import ./roots { Roots }
import ./saving
import ./search { Query }
import ./services { Service }
import ./sources { Interrupted, Sources }

// After this many, a report with a warning is more use than a longer wait.
const max_rounds = 10
const pause_between_rounds = 50ms

pub fn run(
  take roots: Roots,
  local: Zone,
  query: Query,
  now: Moment,
  save: Destination? = none,
  exclude: [Pattern] = [],
) -> Report {
  var survey = Survey { roots, local, query }, rounds = 0
  loop {
    round = survey.round(exclude)
    rounds += 1
    if round.unsettled.is_empty() or rounds == max_rounds {
      built = report.build(round.services, round.listing.unlisted, query.window, now)
      unsettled = Set.of(round.unsettled).union(round.listing.gone).keys().sorted()
      found = Report { ..built, unsettled, excluded: round.listing.excluded() }
      folder = save else return found
      is_last_round = rounds == max_rounds
      from = Sources.new(survey.examined, survey.roots, exclude, local, is_last_round)
      _ = {
        return saving.save(found, from, folder, local)
      } catch Interrupted(by) {
        if by.change is :shrank { survey.forget_shrunk(by.id) }
      }
    }

    _ = tasks.sleep(pause_between_rounds)
  }
}

type Survey {
  roots: Roots,
  local: Zone,
  query: Query,
  examined: Map<FileId, Log> = Map(),  // in the latest round
  shrunk: Set<FileId> = Set(),         // in any round
}

// `unsettled` names the files that came, went, moved, shrank or couldn't be compared in the round.
data Round { listing: Listing, services: List<Service>, unsettled: List<Text> }

fn Survey.round(edit self, exclude: [Pattern] = []) -> Round {
  listing = @roots.list(exclude)

  // All of these are taken before any file is examined. So if a log is emptied after its unfinished
  // copy was examined, the log's fingerprint from before shows it.
  var at_start = Map<FileId, Fingerprint>()
  for id, entry in listing.entries {
    if fingerprint_of(entry) is some(fingerprint) { at_start[id] = fingerprint }
  }

  found = listing.entries.map((id, entry) => @examine(entry, at_start.get(id)))
  var unsettled = Set<Text>()
  catalog = listing.catalog()
  var grouped = services.group(found, listing.unseen(), catalog, edit unsettled)
  for edit service in grouped {
    continuations.list(edit service.logs, @query.window)
    overlaps.remove(edit service.logs, @local, @query, edit unsettled)
    deletion.mark(edit service.logs, catalog)
  }

  at_end = @roots.list(exclude)
  unsettled.add_all(folders.differences(listing, at_end))
  for log in found {
    entry = at_end.entries.get(log.entry.id) else continue
    change = change_to(log, entry, at_start.get(entry.id))
    if change is :shrank { @shrunk.add(entry.id) }
    if change is not :intact { unsettled.add(log.name()) }
  }

  @examined = Map.of(found, log => (log.entry.id, log))
  Round { listing, services: grouped, unsettled: unsettled.keys().sorted() }
}

// The file is searched again even if its fingerprint is what it was.
fn Survey.forget_shrunk(edit self, id: FileId) {
  @shrunk.add(id)
  _ = @examined.swap_remove(id)
}

// Examining a file that can't be read will report why.
fn fingerprint_of(entry: Entry) -> Fingerprint? {
  if entry.kind is not :file { return none }
  fingerprints.of(entry.open()) catch _ { none }
}

// A file that hasn't changed isn't searched again, even under a new name.
fn Survey.examine(self, entry: Entry, fingerprint: Fingerprint?) -> Log {
  has_shrunk = @shrunk.has(entry.id)
  if @examined.get(entry.id) is some(known)
      and known.fingerprint is not none
      and known.fingerprint == fingerprint {
    return Log { ..known, entry, has_shrunk }
  }

  Log { ..logs.examine(entry, @local, @query), has_shrunk }
}

// `entry` is the log's at the end of the round.
fn change_to(log: Log, entry: Entry, at_start: Fingerprint?) -> Change {
  // A database or a journal is rewritten all the time, and that changes nothing in the report.
  if log.contents is :unsearched(:binary | :sparse | :compressed) { return :intact }
  for each in [at_start, log.fingerprint] {
    fingerprint = each else continue
    holds = fingerprint.holds(entry.open()) catch _ { return :moved }
    if not holds { return :shrank }
  }

  if log.contents is :unsearched(:failed(:changed | :missing)) { :moved } else { :intact }
}
