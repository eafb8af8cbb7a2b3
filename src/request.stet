// What the user asked for, once the options have been read and checked.
import zone { Zone }
import ./destination { Destination }
import ./exclusions { Pattern }
import ./folders { Listing }
import ./roots { Roots }
import ./search { Query }

// No field has a default, so that none can be forgotten.
pub data Request {
  roots: Roots,
  patterns: List<Pattern>,  // of the names to exclude
  local: Zone,
  query: Query,
  now: Moment,                // when the run began
  destination: Destination?,  // with --save
}

// Lists the files as they are now. The roots remember any that they've followed to a new name.
pub fn Request.list_files(edit self) -> Listing { @roots.list(@patterns) }
