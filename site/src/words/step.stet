// One step of a working: a label and its sum, with any lines for assets and notes under them.
import ./columns { Columns }

pub data Step {
  label: Text,
  cents: Int,
  columns: Columns? = none,
  notes: List<Text> = [],
  role: Role = :working,
}

// A step that isn't mere working is picked out on the page.
pub type Role = working | transfer | lapse | uncovered
