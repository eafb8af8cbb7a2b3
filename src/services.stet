// Sorts the examined files into services: by their names, and then by their identity and contents,
// for files that were linked or copied to some other name.
import ./copies
import ./folders { Unlisted }
import ./logs { Log }
import ./names { Catalog }

// `may_have_more` is for a service that may have files where the survey couldn't look.
pub data Service { name: Text, logs: List<Log>, may_have_more: Bool = false }

// The services come in the order of their names. Files that can't be compared are added to
// `unsettled`.
pub fn group(
  logs: [Log],
  unlisted: [Unlisted],
  catalog: Catalog,
  edit unsettled: Set<Text>,
) -> List<Service> {
  var families = Families { catalog }
  for log in logs {
    for name in log.entry.names() { families.sizes.increment(catalog.parse(name).service) }
  }

  // One folder may have been reached by several paths.
  var by_real_name = Map<Text, Text>()
  for log in logs {
    first = by_real_name.get_or_insert(catalog.parse(log.entry.real_name).service, log.name())
    for name in log.entry.names() { families.join(first, name) }
  }

  families.join_copies(logs, edit unsettled)

  hidden = Hidden.new(logs, unlisted, catalog)
  var services = Map<Text, Service>()
  for log in logs {
    name = families.service_of(log.name())
    edit service = services.get_or_insert(name, Service { name, logs: [] })
    service.logs.push(log)
    if log.entry.names().any(path => hidden.may_have_sibling_of(catalog.parse(path))) {
      service.may_have_more = true
    }
  }

  services.values().sorted_by(service => service.name[..])
}

// What couldn't be listed, or is a link that wasn't followed, may be one of a service's files or
// the folder of its old ones.
type Hidden { services: Set<Text>, homes: Set<Text> }

fn Hidden.new(logs: [Log], unlisted: [Unlisted], catalog: Catalog) -> Hidden {
  var paths = unlisted.map(each => each.name[..])
  for log in logs {
    if log.entry.kind is :link { paths.append(log.entry.names()) }
  }

  Hidden {
    services: Set.of(paths.map(path => catalog.parse(path).service)),
    homes: Set.of(paths.map(path => names.home_of(path))),
  }
}

fn Hidden.may_have_sibling_of(self, name: names.Name) -> Bool {
  @services.has(name.service) or @homes.has(name.home())
}

// The services that names suggest, as they're joined into larger ones. `sizes` counts their names
// before any joining, so strays that have joined each other are still strays.
type Families {
  catalog: read Catalog,
  sizes: Map<Text, Int> = Map(),
  joined_to: Map<Text, Text> = Map(),
}

fn Families.service_of(self, path: Str) -> Text {
  var service = @catalog.parse(path).service
  while @joined_to.get(service) is some(larger) { service = copy larger }
  service
}

fn Families.size_of(self, service: Str) -> Int {
  @sizes.get(service) else panic("every name was counted")
}

// The joined service takes the name of the larger, or else of the one that looks like a log.
fn Families.join(edit self, path: Str, other_path: Str) {
  var kept = @service_of(path), joined = @service_of(other_path)
  if kept == joined { return }
  if (@size_of(joined), joined.ends_with(".log")) > (@size_of(kept), kept.ends_with(".log")) {
    swap(edit kept, edit joined)
  }

  @joined_to[joined] = kept
}

fn Families.join_copies(edit self, logs: [Log], edit unsettled: Set<Text>) {
  var openings = List<Opening>()
  for index, log in logs {
    opening = copies.opening(log) catch _ {
      unsettled.add(log.name())
      continue
    }

    if opening is some(bytes) { openings.push(Opening { bytes, index }) }
  }

  // In this order, each opening is followed by all those that begin with it.
  openings.sort_by(opening => opening.bytes[..])
  for at, short in openings {
    for long in openings[at + 1..] {
      if not long.bytes.starts_with(short.bytes) { break }
      (a, b) = (logs[min(short.index, long.index)], logs[max(short.index, long.index)])
      if not @may_join(a.name(), b.name()) { continue }
      is_copy = copies.is_copy(a, b) catch _ {
        unsettled.extend([a.name(), b.name()])
        continue
      }

      if is_copy { @join(a.name(), b.name()) }
    }
  }
}

data Opening { bytes: List<u8>, index: Size }

// Two services can get the same lines, as syslog and kern.log do, and joining them would let one
// hide the other's gaps. So a copy only joins if it's a stray, or kept its name in another folder.
fn Families.may_join(self, path: Str, other_path: Str) -> Bool {
  (service, other) = (@service_of(path), @service_of(other_path))
  is_stray = @size_of(service) == 1 or @size_of(other) == 1
  service != other and (is_stray or @catalog.parse(path).stem == @catalog.parse(other_path).stem)
}
