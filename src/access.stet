// Who may do what. Each role includes the ones below it.
import json { Json }
import server/verbs { HasRole }

pub const astronomer = 0
pub const operator = 1
pub const curator = 2
pub const admin = 3

// The roles by the names that the API uses. A member's `rank` is what's saved.
pub table Role | rank: Int {
  astronomer   | astronomer
  operator     | operator
  curator      | curator
  admin        | admin
}

pub Role is Json

pub type Operator = HasRole<Text, operator>
pub type Curator = HasRole<Text, curator>
