// Whether people can create their own accounts. They can't, since a stranger's answers would count
// toward a presenter's result. A head invites each of them.
pub const anyone_may_join = false
