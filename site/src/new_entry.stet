// The dialog that adds one entry to the away list.
import locale
import widgets/combobox { Option, SearchableSelect }
import widgets/dialog { Dialog }
import ../../share/absence { Weekday }
import ../../share/story { Reason }
import ../../src/away_list { Candidate }
import ./form_parts { Field, FormButtons }
import ./import_dialogs { announce_entries }
import ./search { Search }

pub view NewEntry(candidates: [Candidate], on.close) {
  var search = ""

  <Dialog aria-label="New entry" on.close={on.close()}>
    // A reason is private, so it isn't kept on the device.
    // allow(unchecked-edit): this only adds an entry, and no field starts from a saved value.
    <form
      data-never-store=""
      on.submit={
        announce_entries(await Server.away_list.add(form))
        on.close()
      }
    >
      <h2>"Add to the away list"</h2>
      <div class="person">
        <label for="away-person">"Who is away?"</label>
        <SearchableSelect
          id="away-person"
          name="person_id"
          options={best_matches(candidates, Search(@search))}
          placeholder="Part of their name"
          no_options="Nobody on the staff list matches that."
          required
          on.search={@search = value}
        />
      </div>
      <label>
        "Why?"
        <select name="reason" required>
          <option value="">"Choose a reason"</option>
          for reason in Reason.all { <option value={reason.name}>{reason.label()}</option> }
        </select>
      </label>
      <div class="days">
        <Field label="From (first day)" name="first_day" type="date" required/>
        <Field label="To (last day)" name="last_day" type="date" required/>
      </div>
      <fieldset name="weekdays">
        <legend>"Only on these weekdays"</legend>
        <div class="weekdays">
          for weekday in Weekday.all {
            <label>
              <input type="checkbox" name="weekdays" value={weekday.name}/>{weekday.label()}
            </label>
          }
        </div>
        <small class="muted">"With none ticked, it applies to every day."</small>
      </fieldset>
      <FormButtons label="Add" on.cancel={on.close()}/>
    </form>
  </Dialog>
}

const most_matches = 50

// The shortest come first, so that a name that's typed in full is always offered.
fn best_matches(candidates: [Candidate], wanted: Search) -> List<Option> {
  var found = candidates.filter(it => wanted.matches(it.label))
  locale.sort_by(edit found, it => it.label)
  if not wanted.is_empty() { found.sort_by(it => it.label.size) }
  found.truncate(most_matches)
  found.map(it => Option { value: it.id, label: it.label })
}
