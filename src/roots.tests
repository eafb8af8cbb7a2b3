import system { FakeDisk }

with Fs, Disk, FileInfo, FileControl = FakeDisk.new()

fn sorted_names(listing: Listing) -> List<Text> {
  listing.entries.values().flat_map(entry => entry.names().map(name => copy name)).sorted()
}

test "each file that has had a name is followed, however often it's rotated" {
  io.save("app.log", "")
  var roots = Roots(["app.log"])
  roots.find_all()
  for count in 1..=3 {
    for age in reverse 1..count { io.rename("./app.log.{age}", "./app.log.{age + 1}") }
    io.rename("app.log", "app.log.1")
    io.save("app.log", "")
    listing = roots.list([])
    expect sorted_names(listing)[1..] == List.filled_by(count, n => "app.log.{n + 1}")
    expect listing.unseen().is_empty()
  }
}

test "a file's latest name decides whether it's excluded" {
  io.save("app.log", "")
  var roots = Roots(["app.log"])
  roots.find_all()
  io.rename("app.log", "app.log.1")
  expect roots.list(["app.log"]).entries.values() is [entry] and not entry.is_excluded

  io.remove("app.log.1")
  expect roots.list(["app.log"]).gone.keys() == ["app.log"]
  expect roots.list(["app.log.1"]).gone.is_empty()
}

test "a folder is only listed if one of its files has moved, and then just once" {
  for name in ["a", "b"] { Fs.write_file("logs/{name}", "") }
  var roots = Roots(["logs/a", "logs/b"])
  _ = roots.list([])
  expect Fs.list never called

  for name in ["a", "b"] { io.rename("logs/{name}", "logs/{name}.1") }
  expect sorted_names(roots.list([])) == ["logs/a.1", "logs/b.1"]
  expect Fs.list.calls.size == 1
}
