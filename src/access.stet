// Who may see and do what. An export that takes `Staff` is only for officers, and the rest ask
// here.
import server/backend { User }
import server/private_rows
import ../share/texts { Phone }
import ./roles
import ./roles { Role }
import ./state { Employee }

pub fn is_officer(user: User) -> Bool { roles.is_officer(user.role) }

// The owner of each private value.
pub const officers = "officers"

pub fn phone(rank: Int, employee: Employee) -> Phone? {
  claim if rank <= Role.warden.rank() { result is none }

  if not roles.is_officer(rank) { return none }
  employee.phone.read(private_rows.read_as(officers))
}
