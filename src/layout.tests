import system
import zone { Zone }
import ./helpers { at }
import ./json_report
import ./search { Range }
import ./text
import ./window { Window }

test "a file is named by its number and the last part of its service's name" {
  expect file_name(1, "logs/db/api-2.LOG") == "001-api-2.LOG"
  expect file_name(42, "my web\n*.log") == "042-my_web__.log"
  expect file_name(1000, "/..") == "1000-.."
}

test "a name is cut and cleaned by characters, and not by bytes" {
  expect file_name(1, "logs/{"é".repeat(99)}ab") == "001-{"_".repeat(99)}a"
  expect file_name(1, system.decode_file_name(['a', 0xff, 0xfe, 'b'])) == "001-a__b"
}

fn id(inode: Int) -> FileId { FileId { device: 1, inode } }

fn row(file: Str, inode: Int, start: Size, end: Size) -> Item {
  :read(Read {
    file,
    id: id(inode),
    bytes: Range { start, end },
    period: none,
    step_back: none,
    is_continuation: true,
    is_next_to_go: inode == 1,
  })
}

// The ranges of a.log and b.log.2 couldn't be copied.
fn partly_saved() -> Report {
  found = Report {
    window: Window { from: at("14:00:00"), to: at("14:01:00") },
    services: [
      Coverage { service: "a.log", reading_list: [row("a.log", 1, 0, 9)], notes: [] },
      Coverage {
        service: "b.log",
        reading_list: [row("b.log.3", 2, 5, 1005), row("b.log.2", 3, 0, 7), row("b.log", 4, 0, 20)],
        notes: [report.Note { file: "b.log", remark: :examined_again }],
      },
    ],
    skipped: [],
    unsettled: ["a.log", "b.log.2"],
  }

  place(found, Set.of([id(2), id(4)]), "my copy")
}

test "what isn't saved is marked, and takes no room and no number" {
  expect text.render(partly_saved(), Zone.new_utc()) == """
    From 2027-01-07 14:00:00 +00:00 to 2027-01-07 14:01:00 +00:00

    a.log
      continued  read  a.log  bytes 0-9  [NEXT IN LINE FOR DELETION]  [NOT SAVED]

    b.log
      continued  read  b.log.3  bytes 5-1005
      continued  read  b.log.2  bytes 0-7  [NOT SAVED]
      continued  read  b.log  bytes 0-20
      note: b.log shrank during the search, and was examined again
      saved: 001-b.log  1020 bytes

    WARNING: these files kept changing or failing, so the report may be out of date
      a.log
      b.log.2

    Saved 1020 bytes in 'my copy'

    """
}

test "the JSON has each file's name and each range's offset, or null" {
  values = json_report.render(partly_saved())
    .split_text(`"saved_`)
    .list()[1..]
    .map(rest => copy rest.cut('}').0)
  expect values == [`at":null`, `as":null`, `at":0`, `at":null`, `at":1000`, `as":"001-b.log"`]
}
