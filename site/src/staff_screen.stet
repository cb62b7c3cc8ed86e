// The staff list, which an officer keeps.
import calls
import fields
import icons { Icon }
import extra/data_table { DataTable }
import widgets/dialog
import ../../src/employees { Employee }
import ../../src/floors { ListedFloor }
import ./employee_forms { EditEmployee, NewEmployee }
import ./import_dialogs { StaffImportDialog }
import ./layout { Shell }

pub data StaffRow { name: Text, department: Text, floor: Text, phone: Text, employee: Employee }
pub StaffRow is fields.Fields

fn StaffRow.new(employee: Employee, all_floors: [ListedFloor]) -> StaffRow {
  details = employee.details
  floor = all_floors.first_where(it => it.id == details.floor_id)?.floor.name else ""
  StaffRow {
    name: details.name,
    department: details.department,
    floor,
    phone: details.phone,
    employee,
  }
}

view StaffScreen() at "/staff" in Shell {
  live everyone = await Server.employees.list()
  live all_floors = await Server.floors.list()
  var is_adding = false
  var is_importing = false

  <title>"Staff list"</title>
  <main class="flow">
    <header>
      <hgroup>
        <h1>"Staff list"</h1>
        <p>"{@everyone.size.with_noun("person", "people")} will be on the next drill's roll."</p>
      </hgroup>
      if not @all_floors.is_empty() {
        <button on.click={@is_importing = true}>"Import"</button>
        <button class="primary" on.click={@is_adding = true}>"Add someone"</button>
      }
    </header>
    if @all_floors.is_empty() {
      <p class="empty">"Everyone needs a floor." <a href="/building">"Add the floors first"</a></p>
    } else {
      <StaffTable everyone={@everyone} all_floors={@all_floors}/>
    }
    if @is_adding {
      <NewEmployee all_floors={@all_floors} on.close={@is_adding = false}/>
    }
    if @is_importing { <StaffImportDialog on.close={@is_importing = false}/> }
  </main>
}

view StaffTable(everyone: [Employee], all_floors: [ListedFloor]) {
  live columns = [
    data_table.column("name", "Name"),
    data_table.column("department", "Department", filter: true),
    data_table.column("floor", "Floor", filter: true),
    data_table.column("phone", "Phone", sortable: false),
    data_table.actions_column("Edit"),
  ]
  live rows = everyone.map(employee => StaffRow(employee, all_floors))
  live table = data_table.table(
    @rows,
    row => row.employee.id,
    @columns,
    default_sort: "name",
    selectable: true,
  )
  live selected = @table.selected_rows().map(row => row.employee)
  var edited_id: Text? = none

  <DataTable table={@table} label="Staff" empty="Nobody is on the list yet.">
    view cell(row, field) {
      if field == "actions" {
        <button
          class="ghost icon small"
          aria-label="Edit {row.name}"
          on.click={@edited_id = row.employee.id}
        >
          <Icon name={icons.pencil}/>
        </button>
      } else {
        {@table.cell_text(row, field)}
      }
    }
    view buttons() {
      if not @selected.is_empty() {
        <RemoveButton chosen={@selected} on.done={@table.clear_selection()}/>
      }
    }
  </DataTable>
  if everyone.first_where(it => it.id == @edited_id) is some(employee) {
    <EditEmployee employee={employee} all_floors={all_floors} on.close={@edited_id = none}/>
  }
}

view RemoveButton(chosen: List<Employee>, on.done) {
  live decision = calls.deciding_on(chosen)
  live who = chosen.size.with_noun("person", "people")

  <button
    class="danger"
    on.click={
      if await dialog.confirm(
        "Remove {@who} from the staff list?",
        detail: "They stay on the roll of any drill that has already started.",
        accept: "Remove",
        is_destructive: true,
      ) {
        await Server.employees.remove(@decision.seen)
        await on.done()
      }
    }
  >
    "Remove {@who}"
  </button>
}
