// Adds many people to the staff list at once.
import uploads
import widgets/dialog { Dialog }
import widgets/toasts
import ../../src/importing { Added }
import ../../src/staff_import
import ./layout { FormButtons }

pub view ImportDialog(on.close) {
  var rows = ""

  action read_file(file: File) {
    restart if running

    if await Files.read_text(file) is some(text) {
      @rows = text
    } else {
      toasts.show("That file couldn't be read. Save it as CSV UTF-8.", kind: :error)
    }
  }

  <Dialog aria-label="Import people" on.close={on.close()}>
    <form
      on.submit={
        imported = await Server.staff_import.add_rows(@rows)
        toasts.show(describe(imported), kind: :success)
        on.close()
      }
    >
      <h2>"Import people"</h2>
      <label>
        "Rows"
        <textarea
          class="import-rows"
          value={edit @rows}
          placeholder="Amara Okafor, Ground floor, Reception, 07700 900101"
          required
        ></textarea>
      </label>
      <p class="muted">
        "Paste from a spreadsheet whose columns are name, floor, department and phone, in that order. The last two can be left empty."
      </p>
      <div>
        <uploads.FileButton
          accept=".csv,.tsv,.txt"
          multiple={false}
          on.files={for file in value { read_file(file) }}
        >
          "Or open a CSV file"
        </uploads.FileButton>
      </div>
      <FormButtons label="Add them" on.cancel={on.close()}/>
    </form>
  </Dialog>
}

fn describe(imported: Added) -> Text {
  added = "Added {imported.added.with_noun("person", "people")}."
  if imported.already_listed == 0 { return added }
  "{added} {imported.already_listed.with_noun("was", "were")} already listed."
}
