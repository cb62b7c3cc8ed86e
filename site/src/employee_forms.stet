// The dialogs that add someone to the staff list, and edit them.
import editing { Draft }
import widgets/dialog { Dialog }
import ../../src/employees { Details, Employee }
import ../../src/floors { ListedFloor }
import ./form_parts { Field, FormButtons }

pub view NewEmployee(all_floors: [ListedFloor], on.close) {
  var draft = Draft<Details>.blank()

  <Dialog aria-label="New person" on.close={on.close()}>
    <form
      edits={edit @draft}
      key={1}
      on.submit={
        _ = await Server.employees.add(form)
        on.close()
      }
    >
      <h2>"Add to the staff list"</h2>
      <EmployeeFields details={edit @draft} all_floors={all_floors}/>
      <FormButtons label="Add" on.cancel={on.close()}/>
    </form>
  </Dialog>
}

pub view EditEmployee(employee: Employee, all_floors: [ListedFloor], on.close) {
  var draft = Draft.of(employee.details)

  <Dialog aria-label={employee.details.name} on.close={on.close()}>
    <form
      edits={edit @draft}
      key={employee.id}
      on.submit={
        await Server.employees.update(employee.id, form)
        on.close()
      }
    >
      <h2>{employee.details.name}</h2>
      <EmployeeFields details={edit @draft} all_floors={all_floors}/>
      <FormButtons label="Save" on.cancel={on.close()}/>
    </form>
  </Dialog>
}

view EmployeeFields(edit details: Draft<Details>, all_floors: [ListedFloor]) {
  <Field label="Their name" value={edit @details.name} required autocomplete="off"/>
  <label>
    "Their floor"
    <select value={edit @details.floor_id} required>
      <option value="">"Choose a floor"</option>
      for listed in all_floors { <option value={listed.id}>{listed.floor.name}</option> }
    </select>
  </label>
  <Field label="Their department" value={edit @details.department}/>
  <Field
    label="Their phone, for officers only"
    type="tel"
    value={edit @details.phone}
    autocomplete="off"
  />
}
