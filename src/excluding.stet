// What the patterns have left out of a listing.
import ./folders { Listing }
import ./names { tidy }

// Returns the names that match a pattern, in order, or none if there are no patterns. A name that
// was reached by several paths comes once.
pub fn excluded_names(listing: Listing) -> List<Text>? {
  if listing.patterns.is_empty() { return none }
  names = listing.entries.values().flat_map(entry => entry.excluded_names())
    + listing.unlisted.filter(each => each.is_excluded).map(each => copy each.name)
  var firsts = Map<Text, Text>()
  for name in names { _ = firsts.get_or_insert(tidy(name), name) }
  firsts.values().sorted()
}

// Returns the services that have both excluded files and others.
pub fn partly_excluded_services(listing: Listing) -> Set<Text> {
  if listing.patterns.is_empty() { return Set() }
  catalog = listing.catalog()
  var with_excluded = Set<Text>(), with_others = Set<Text>()
  for _, entry in listing.entries {
    edit services = if entry.is_excluded { with_excluded } else { with_others }
    for name in entry.names() { services.add(catalog.parse(name).service) }
  }

  for each in listing.unlisted {
    if each.is_excluded { with_excluded.add(catalog.parse(each.name).service) }
  }

  with_excluded.intersection(with_others)
}
