// The dialogs that add many rows at once, to the staff list or to the away list.
import uploads
import widgets/dialog { Dialog }
import widgets/toasts
import ../../src/away_import
import ../../src/importing { Added }
import ../../src/staff_import
import ./form_parts { FormButtons }

// Only this one can open a file, which is why its rows are in a var.
pub view StaffImportDialog(on.close) {
  var rows = ""

  action read_file(file: File) {
    restart if running

    if await Files.read_text(file) is some(text) {
      @rows = text
    } else {
      toasts.show("That file couldn't be read. Save it as CSV UTF-8.", kind: :error)
    }
  }

  <Dialog aria-label="Import people" on.close={on.close()}>
    <form
      on.submit={
        announce_people(await Server.staff_import.add_rows(@rows))
        on.close()
      }
    >
      <RowsFields
        heading="Import people"
        advice="Paste from a spreadsheet whose columns are name, floor, department and phone, in that order. The last two can be left empty."
        placeholder="Amara Okafor, Ground floor, Reception, 07700 900101"
        value={edit @rows}
        on.cancel={on.close()}
      >
        <div>
          <uploads.FileButton
            accept=".csv,.tsv,.txt"
            multiple={false}
            on.files={for file in value { read_file(file) }}
          >
            "Or open a CSV file"
          </uploads.FileButton>
        </div>
      </RowsFields>
    </form>
  </Dialog>
}

// A reason is private, so these rows aren't kept on the device.
pub view AwayImportDialog(on.close) {
  <Dialog aria-label="Paste entries" on.close={on.close()}>
    <form
      data-never-store=""
      on.submit={
        announce_entries(await Server.away_import.add_rows(form))
        on.close()
      }
    >
      <RowsFields
        heading="Paste into the away list"
        advice="Paste from a spreadsheet whose columns are name, reason, first day, last day and weekdays, in that order. Write a day as 2027-01-31, and leave the weekdays empty for every day."
        placeholder="Ada, Working from home, 2027-01-04, 2027-06-30, Mon Fri"
        name="rows"
        on.cancel={on.close()}
      />
    </form>
  </Dialog>
}

// All that's inside either form. The tag itself isn't shared, since an empty box gets Stet's
// message in a form that's passed as `form`, and the browser's in one that isn't.
view RowsFields(heading: Str, advice: Str, on.cancel, children: view(), ...textarea) {
  <h2>{heading}</h2>
  <label>"Rows" <textarea class="import-rows" required ...></textarea></label>
  <p class="muted">{advice}</p>
  children()
  <FormButtons label="Add them" on.cancel={on.cancel()}/>
}

fn announce_people(outcome: Added) {
  announce(outcome, "person", "people", counts_skipped: outcome.already_listed > 0)
}

// This says how many were already listed even if none was.
pub fn announce_entries(outcome: Added) {
  announce(outcome, "entry", "entries", counts_skipped: true)
}

fn announce(outcome: Added, one: Str, many: Str, counts_skipped: Bool) {
  var message: Text = "Added {outcome.added.with_noun(one, many)}."
  if counts_skipped {
    message.add(" {outcome.already_listed.with_noun("was", "were")} already listed.")
  }

  toasts.show(message, kind: :success)
}
