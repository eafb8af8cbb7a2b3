// Compares the listings from the start and the end of a round.
import ./entries { FileId }
import ./excluding
import ./folders { Listing }

// Returns the names that don't stand for the same thing in both listings. Excluded files may come
// and go, so long as each service that has other files has some in both listings, or in neither.
pub fn between(a: Listing, b: Listing) -> Set<Text> {
  (in_a, in_b) = (meanings(a), meanings(b))
  Set.of(in_a.difference(in_b).union(in_b.difference(in_a)).map(pair => pair.0))
}

// Each name that matters to a round, with the file that it stands for, if one was found.
fn meanings(listing: Listing) -> Set<(Text, FileId?)> {
  var pairs = Set<(Text, FileId?)>()
  for id, entry in listing.entries {
    if entry.is_excluded { continue }
    for name in entry.names() { pairs.add((name, id)) }
  }

  for each in listing.unseen() {
    if not each.is_excluded { pairs.add((each.name, none)) }
  }

  for service in excluding.partly_excluded_services(listing) { pairs.add((service, none)) }
  pairs
}
