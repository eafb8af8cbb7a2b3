// One whole survey. A rotation moves lines from one file to another, so no file can be judged by
// itself. The folders are surveyed in rounds, until one passes in which the files did nothing but
// grow. A save is part of the round that it follows.
import tasks
import ./continuations
import ./deletion
import ./destination { Destination }
import ./differences
import ./entries { Entry, FileId }
import ./excluding
import ./fingerprints { Fingerprint }
import ./folders { Listing }
import ./logs { Change, Log }
import ./overlaps
import ./report { Report }
import ./request { Request }
import ./saving
import ./services { Service }
import ./sources { Interrupted, Sources }

// After this many, a report with a warning is more use than a longer wait.
const max_rounds = 10
const pause_between_rounds = 50ms

pub fn run(request: Request) -> Report {
  var survey = Survey { request }
  if request.destination is some(folder) { survey.settle_and_save(folder) } else { survey.settle() }
}

type Survey {
  request: Request,
  rounds: Int = 0,                     // that have ended
  examined: Map<FileId, Log> = Map(),  // in the latest round
  shrunk: Set<FileId> = Set(),         // in any round
}

// Runs rounds until one settles or there are none left, and reports on the last.
fn Survey.settle(edit self) -> Report {
  loop {
    if @rounds > 0 { _ = tasks.sleep(pause_between_rounds) }
    round = @round()
    @rounds += 1
    if round.unsettled.is_empty() or @is_out_of_rounds() { return round.report(@request) }
  }
}

fn Survey.is_out_of_rounds(self) -> Bool { @rounds == max_rounds }

// A log that changes before it's copied sends the survey back to its rounds, if any are left.
fn Survey.settle_and_save(edit self, folder: Destination) -> Report {
  loop {
    found = @settle()
    from = Sources.new(@examined, @request, is_last_round: @is_out_of_rounds())
    return saving.save(found, from, folder, @request.local) catch Interrupted(by) {
      if by.change is :shrank { @forget_shrunk(by.id) }
      continue
    }
  }
}

// `unsettled` names the files that came, went, moved, shrank or couldn't be compared in the round.
data Round { listing: Listing, services: List<Service>, unsettled: List<Text> }

fn Round.report(self, request: Request) -> Report {
  built = report.build(@services, @listing.unlisted, request.query.window, request.now)
  unsettled = Set.of(@unsettled).union(@listing.gone).keys().sorted()
  Report { ..built, unsettled, excluded: excluding.excluded_names(@listing) }
}

fn Survey.round(edit self) -> Round {
  listing = @request.list_files()

  // All of these are taken before any file is examined. So if a log is emptied after its unfinished
  // copy was examined, the log's fingerprint from before shows it.
  var at_start = Map<FileId, Fingerprint>()
  for id, entry in listing.entries {
    if fingerprint_of(entry) is some(fingerprint) { at_start[id] = fingerprint }
  }

  found = listing.entries.map((id, entry) => @examine(entry, at_start.get(id)))
  var unsettled = Set<Text>()
  catalog = listing.catalog()
  var grouped = services.group(found, listing.unseen(), catalog, edit unsettled)
  for edit service in grouped {
    continuations.list(edit service.logs, @request.query.window)
    overlaps.remove(edit service.logs, @request.local, @request.query, edit unsettled)
    deletion.mark(edit service.logs, catalog)
  }

  at_end = @request.list_files()
  unsettled.add_all(differences.between(listing, at_end))
  for log in found {
    entry = at_end.entries.get(log.entry.id) else continue
    change = change_to(log, entry, at_start.get(entry.id))
    if change is :shrank { @shrunk.add(entry.id) }
    if change is not :intact { unsettled.add(log.name()) }
  }

  @examined = Map.of(found, log => (log.entry.id, log))
  Round { listing, services: grouped, unsettled: unsettled.keys().sorted() }
}

// The file is searched again even if its fingerprint is what it was.
fn Survey.forget_shrunk(edit self, id: FileId) {
  @shrunk.add(id)
  _ = @examined.swap_remove(id)
}

// Examining a file that can't be read will report why.
fn fingerprint_of(entry: Entry) -> Fingerprint? {
  if entry.kind is not :file { return none }
  fingerprints.of(entry.open()) catch _ { none }
}

// A file that hasn't changed isn't searched again, even under a new name.
fn Survey.examine(self, entry: Entry, fingerprint: Fingerprint?) -> Log {
  has_shrunk = @shrunk.has(entry.id)
  if @examined.get(entry.id) is some(known)
      and known.fingerprint is not none
      and known.fingerprint == fingerprint {
    return Log { ..known, entry, has_shrunk }
  }

  Log { ..logs.examine(entry, @request.local, @request.query), has_shrunk }
}

// `entry` is the log's at the end of the round.
fn change_to(log: Log, entry: Entry, at_start: Fingerprint?) -> Change {
  // A database or a journal is rewritten all the time, and that changes nothing in the report.
  if log.contents is :unsearched(:binary | :sparse | :compressed) { return :intact }
  for each in [at_start, log.fingerprint] {
    fingerprint = each else continue
    holds = fingerprint.holds(entry.open()) catch _ { return :moved }
    if not holds { return :shrank }
  }

  if log.contents is :unsearched(:failed(:changed | :missing)) { :moved } else { :intact }
}
