// Who may see and do what. An export that takes `Staff` is only for officers, and the rest ask
// here.
import server/backend { User }
import ./roles

pub fn is_officer(user: User) -> Bool { roles.is_officer(user.role) }
