import system

test "a pattern is compared with the whole of a file's own name" {
  expect matches(["access.log"], each("access.log", "/var/log/access.log"))
  expect not matches(["access.log"], each("access.log.1", "my-access.log", "Access.log"))
  expect not matches([each("logs", "l*g", "logs?app.log")], "logs/app.log")
}

test "a name is excluded if any one of the patterns matches it" {
  expect matches(["a", "b", "c"], each("a", "b", "c"))
  expect not matches([], "a")
}

test "a star is any characters or none, and a question mark is exactly one" {
  expect matches(["*.log*"], each(".log", "a.log.1", "two\nlines.log"))
  expect matches(["a?c"], each("abc", "a€c", system.decode_file_name(['a', 0xff, 'c'])))
  expect not matches(["a?c"], each("ac", "abbc"))
  expect not matches([each("??", "*??", "??*", "*??*", "?*?")], "€")
}

test "in a pattern, any character but a star or a question mark stands for itself" {
  name = each("[a]", "[", `{a,b}`, `a\`, `\a`, `\\`, "!a", "a.")
  expect matches([name], name) and not matches([name], "a")
  expect matches([`a\*`], `a\bc`) and not matches([`a\*`], "a*")
}

table Letter | char: Char {
  star       | '*'
  question   | '?'
  plain      | 'a'
  wide       | '€'
  backslash  | '\\'
}

fn spelled(letters: [Letter]) -> Text { letters.map(letter => "{letter.char}").join("") }

fn plainly_matches(pattern: [Letter], name: [Letter]) -> Bool {
  first = pattern.first() else return name.is_empty()
  if first is :star {
    return any taken in 0..=name.size { plainly_matches(pattern[1..], name[taken..]) }
  }

  not name.is_empty()
    and (first is :question or first == name[0])
    and plainly_matches(pattern[1..], name[1..])
}

// Every word of up to this many letters, but the empty one.
fn words_up_to(size: Int) -> List<List<Letter>> {
  if size == 0 { return [] }
  var rests = words_up_to(size - 1)
  rests.push([])
  rests.flat_map(rest => Letter.all.map(letter => rest + [letter]))
}

test "every short pattern matches the names that a plain model says" {
  names = words_up_to(3)
  for pattern in words_up_to(5) {
    patterns: List<Pattern> = [spelled(pattern)]
    for name in names {
      expect matches(patterns, spelled(name)) == plainly_matches(pattern, name)
    }
  }
}
