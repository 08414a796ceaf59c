// Who may do what. Each role includes the ones below it.
import server/verbs { HasRole }

pub const astronomer = 0
pub const operator = 1
pub const curator = 2
pub const admin = 3

pub type Curator = HasRole<Text, curator>
