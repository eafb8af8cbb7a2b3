import system { FakeDisk }
import ./helpers { ticks }
import ./survey_helpers { survey_of }

with Fs, Disk, FileInfo, FileControl = FakeDisk.new()

// Each file has one line, written this many seconds after 14:00.
fn next_to_go(files: [(Str, Int)]) -> List<Text> {
  found = survey_of(files.map(((name, second)) => (name, ticks(second, second + 1))))
  var flagged = List<Text>()
  for coverage in found.services {
    for item in coverage.reading_list {
      if item is :read(each) and each.is_next_to_go { flagged.push(each.file) }
    }

    for note in coverage.notes {
      if note.remark is :next_to_go { flagged.push(note.file) }
    }
  }

  flagged
}

test "the highest number is next to go, whether or not it's in the window" {
  oldest = each(0, -900)
  expect next_to_go([("a.log", 9), ("a.log.9", 5), ("a.log.10", oldest), ("b.log", 0)])
    == ["logs/a.log.10"]
}

test "a copy of the last file doesn't take its flag" {
  expect next_to_go([("a.log", 9), ("a.log.2", 0), ("a.log.2.bak", 0)]) == ["logs/a.log.2"]
}

test "the earliest date is next to go" {
  expect next_to_go([("a.log", 9), ("a.log-20270107", 5), ("old/a.log-20261231", 0)])
    == ["logs/old/a.log-20261231"]
}

test "a dated log with no other beside it is the live one" {
  expect next_to_go([("a-2027-01-07.log", 9)]) == []
}

test "the lowest number isn't flagged for beginning in the same second as the highest" {
  expect next_to_go([("a.log.1", 0), ("a.log.2", 0)]) == ["logs/a.log.2"]
}

test "a numbered log with no other beside it is next to go" {
  expect next_to_go([("a.log.1", 9)]) == ["logs/a.log.1"]
}

test "if the numbers count upward with time, both ends are flagged" {
  expect next_to_go([("a.log", 9), ("a.1.log", 1), ("a.2.log", 2), ("a.3.log", 3)])
    == ["logs/a.1.log", "logs/a.3.log"]
}

type Age = Int where 1 <= it <= 4

table Ending | text: Str | is_rotated: Bool {
  plain      | ""        | true
  compressed | ".gz"     | true
  saved      | ".bak"    | false
  packed     | ".old.gz" | false
}

test "the files that are flagged are all of the rotator's oldest, and no one's copies" (
  drawn: [(Age, Ending)],
  is_dated: Bool,
) {
  files = drawn.map(((age, ending)) => {
    mark = if is_dated { "-2027010{7 - age}" } else { ".{age}" }
    ("a.log{mark}{ending.text}", age, ending)
  })

  // If there are only copies, they're the rotation.
  rotated = files.filter(file => file.2.is_rotated or files.all(other => not other.2.is_rotated))
  oldest = rotated.map(file => file.1).max()
  flagged = next_to_go([("a.log", 9)] + files.map(file => (file.0[..], -file.1)))
  expect Set.of(flagged)
    == Set.of(rotated.filter(file => file.1 == oldest).map(file => "logs/{file.0}"))
}
