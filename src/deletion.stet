// Works out which of a service's files its rotator will delete next. A rotator goes by the names,
// so this is the one place where a name outranks the contents.
import ./logs { Log }
import ./names { Catalog }

// The rotated files that are named in one way, in one folder.
type Series { members: List<Member> = [], is_numbered: Bool }

// Members sort from the lowest number, or from the earliest date.
data Member { rank: (Int, Text), index: Size, is_copy: Bool }

// Marks the last files of each rotation. Two may share that place, as while one is compressed.
pub fn mark(edit logs: List<Log>, catalog: Catalog) {
  for series in series_in(logs, catalog) {
    if not series.is_numbered and logs.size == 1 { continue }  // It's today's, and still in use.
    members = series.rotated().sorted_by(member => (member.rank.0, member.rank.1[..]))
    lowest = members.filter(member => member.rank == members[0].rank)
    highest = members.filter(member => member.rank == members[members.size - 1].rank)

    // Most rotators push a file to higher numbers as it ages, but some give each new file the next
    // number. If the contents look like that, both ends are marked.
    counts_up = lowest.any(low => highest.any(high => {
      low.rank != high.rank and is_older(logs[low.index], logs[high.index])
    }))

    last = if not series.is_numbered {
      lowest
    } else if counts_up {
      lowest + highest
    } else {
      highest
    }

    for member in last { logs[member.index].is_next_to_go = true }
  }
}

// A rotator leaves people's copies alone. But if all the files look like copies, it made them.
fn Series.rotated(self) -> List<Member> {
  originals = @members.filter(member => not member.is_copy)
  if originals.is_empty() { copy @members } else { originals }
}

fn series_in(logs: [Log], catalog: Catalog) -> List<Series> {
  var all = Map<(Text, Bool), Series>()
  for index, log in logs {
    for path in log.entry.names() {
      name = catalog.parse(path)
      (rank, is_numbered) = match name.generation {
        :unmarked => continue
        :numbered(number) => ((number, Text()), true)
        :dated(key) => ((0, copy key), false)
      }

      edit series = all.get_or_insert((name.service, is_numbered), Series { is_numbered })
      series.members.push(Member { rank, index, is_copy: name.is_copy })
    }
  }

  all.values()
}

fn is_older(log: Log, other: Log) -> Bool {
  (some(findings), some(other_findings)) = (log.findings(), other.findings()) else return false
  findings.period.first < other_findings.period.first
}
