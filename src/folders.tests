import system { FakeDisk }

with Fs, Disk, FileInfo, FileControl = FakeDisk.new()

// Gives each entry as its names, such as "a = b".
fn entries_in(listing: Listing) -> List<Text> {
  listing.entries.map((_, entry) => entry.names().join(" = "))
}

test "a file with several names is one entry" {
  Fs.files["logs/api/app.log"] = []
  Fs.files["logs/db.log"] = []
  file_details.make_hard_link("logs/db.log", "logs/kept")
  file_details.make_symlink("db.log", "logs/current")
  file_details.make_symlink("gone", "logs/dangling")
  expect entries_in(list(["logs/", "logs/db.log"], [])).sorted()
    == ["logs/api/app.log", "logs/dangling", "logs/db.log = logs/kept = logs/current"]
}

test "a file goes by its first name that isn't excluded, and keeps the others in order" {
  Fs.files["logs/a"] = []
  for name in ["b", "c", "d"] { file_details.make_hard_link("logs/a", "logs/{name}") }
  [entry] = list(["logs", "logs/b"], ["a", "b"]).entries.values() else panic("not one entry")
  expect entry.names() == ["logs/c", "logs/a", "logs/b", "logs/d"]
  expect entry.path.display() == "logs/c" and not entry.is_excluded
  expect entry.excluded_names() == ["logs/a", "logs/b"]
}

test "a link by a full path is a name of its target too" {
  Fs.files["/var/log/app.log"] = []
  file_details.make_symlink("/var/log/app.log", "/var/log/current")
  expect entries_in(list(["/var/log"], [])) == ["/var/log/app.log = /var/log/current"]
}

test "a link is followed if it's named" {
  Fs.files["disk/app.log"] = []
  io.make_folders("logs")
  file_details.make_symlink("../disk", "logs/api")
  expect entries_in(list(["logs"], [])) == ["logs/api"]
  expect entries_in(list(["logs", "logs/api"], [])) == ["logs/api/app.log"]
}

test "what can't be listed is reported, and the rest is listed" {
  Fs.files["logs/app.log"] = []
  Fs.files["logs/private/auth.log"] = []
  file_details.chmod("logs/private", 0)
  listing = list(["logs", "gone"], [])
  expect entries_in(listing) == ["logs/app.log"]
  expect listing.unlisted == [
    Unlisted { name: "logs/private", reason: :denied },
    Unlisted { name: "gone", reason: :missing },
  ]
}

test "an entry doesn't open the file that has taken its name" {
  Fs.files["logs/app.log"] = []
  entry = list(["logs"], []).entries.values()[0]
  io.rename("logs/app.log", "logs/app.log.1")
  io.save("logs/app.log", "new")
  expect entry.open() fails io.Error { reason: :changed, .. }
}

test "a folder that was found is known under a name that it's mounted at" {
  io.make_folders("logs/db")
  listing = list(["logs"], [])
  expect listing.takes_in(FileId.of(io.stat("logs/db") else panic("it was made")), "/mnt")
  expect not listing.takes_in(FileId.of(io.stat(".") else panic("it's there")), "/mnt")
}
