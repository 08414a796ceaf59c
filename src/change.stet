// A change to an instrument, such as a new detector or a cleaned filter.
import ./kind { Name }

// Why something was done, in a person's words.
pub type Remark = Text where 1 <= it.size <= 2_000

// `invalidates` lists the kinds of reference that can't be used across the change. None means every
// kind, including those that are defined later.
pub data Change { description: Remark, invalidates: List<Name>?, logged_by: Text }

pub fn Change.affects(self, kind: Str) -> Bool {
  names = @invalidates else return true
  names.any(name => name == kind)
}
