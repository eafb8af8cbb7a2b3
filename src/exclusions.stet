// The patterns that --exclude gives, and the names that they match.
import glob
import ./names

pub type Pattern = Text
  where not it.is_empty() and not it.has('/'), "can't be empty or have a slash"

// Returns whether a pattern matches the whole of the path's last part.
pub fn matches(patterns: [Pattern], path: Str) -> Bool {
  name = names.last_part(path)

  // To glob, a backslash is an escape. Here it stands for itself.
  patterns.any(pattern => glob.matches_wildcard(pattern.replace("\\", "\\\\"), name))
}
