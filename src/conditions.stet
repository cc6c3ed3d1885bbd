// The actors in a real company, and the conditions on what they play.
import ./script { Role }

// An actor in the company file. Each list of roles is sorted, and has no repeats.
pub data Member {
  name: Text,
  line: Size,
  plays: List<Role> = [],
  only: List<Role>? = none,
  barred: List<Role> = [],  // the roles under `never`
  at_most: Size? = none,
}
