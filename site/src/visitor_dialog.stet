// Puts someone who isn't on the staff list on this drill's roll.
import widgets/dialog { Dialog }
import ../../share/texts { PersonName }
import ../../src/roll { Roll }
import ../../src/visitors
import ./form_parts { Field, FormButtons }

pub view VisitorDialog(roll: Roll, suggested_name: Str, on.added: Text, on.close) {
  fn add(name: PersonName, floor_name: Text) {
    await Server.visitors.add(roll.number, name, floor_name)
    on.added(name)
    on.close()  // Awaiting this would close a dialog that has been opened since.
  }

  <Dialog aria-label="New visitor" on.close={on.close()}>
    // allow(unchecked-edit): the name is what the warden searched for, and isn't a saved value.
    <form data-never-store="" on.submit={await add(form)}>
      <h2>"Add a visitor to this drill"</h2>
      <Field label="Their name" name="name" value={suggested_name} required autocomplete="off"/>
      <label>
        "Where were they?"
        <select name="floor_name" required>
          <option value="">"Choose a floor"</option>
          for floor in roll.floors key floor.name {
            <option value={floor.name}>{floor.name}</option>
          }
        </select>
      </label>
      <p class="muted">"They're unaccounted for until you or another warden ticks them off."</p>
      <FormButtons label="Add to the roll" on.cancel={on.close()}/>
    </form>
  </Dialog>
}
