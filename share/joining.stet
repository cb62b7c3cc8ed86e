// Whether people can create their own accounts. Every account can read a drill's roll, so an
// officer has to invite each of them.
pub const anyone_may_join = false
