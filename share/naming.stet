// How someone is named, whether they're on a roll or only on the staff list.
import ./floor { Floor }

pub fn department_and_floor(department: Str, floor: Floor) -> Text {
  if department.is_blank() { return floor.name }
  "{department} · {floor.name}"
}

// What to call them wherever their department and floor aren't shown.
pub fn label(name: Str, department: Str, floor: Floor, has_namesake: Bool) -> Text {
  if has_namesake { "{name} ({department_and_floor(department, floor)})" } else { name }
}
