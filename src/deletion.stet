// Works out which of a service's files its rotator will delete next. A rotator goes by the names,
// so this is the one place where a name outranks the contents.
import ./logs { Log }
import ./names

// The rotated files that are named in one way, in one folder.
type Series { members: List<Member> = [], is_numbered: Bool }

// Members sort from the lowest number, or from the earliest date.
data Member { rank: (Int, Text), index: Size }

// Marks the last file of each rotation.
pub fn mark(edit logs: List<Log>) {
  for series in series_in(logs) {
    members = series.members.sorted_by(member => (member.rank.0, member.rank.1[..]))
    (lowest, highest) = (members[0].index, members[members.size - 1].index)
    if not series.is_numbered and logs.size == 1 { continue }  // It's today's, and still in use.

    // Most rotators push a file to higher numbers as it ages, but some give each new file the next
    // number. If the contents look like that, both ends are marked.
    if series.is_numbered { logs[highest].is_next_to_go = true }
    if not series.is_numbered or is_older(logs[lowest], logs[highest]) {
      logs[lowest].is_next_to_go = true
    }
  }
}

fn series_in(logs: [Log]) -> List<Series> {
  var all = Map<(Text, Bool), Series>()
  for index, log in logs {
    for path in log.entry.names {
      name = names.parse(path)
      (rank, is_numbered) = match name.generation {
        :unmarked => continue
        :numbered(number) => ((number, Text()), true)
        :dated(key) => ((0, copy key), false)
      }

      edit series = all.get_or_insert((name.service, is_numbered), Series { is_numbered })
      series.members.push(Member { rank, index })
    }
  }

  all.values()
}

fn is_older(log: Log, other: Log) -> Bool {
  (some(findings), some(other_findings)) = (log.findings(), other.findings()) else return false
  findings.period.first < other_findings.period.first
}
