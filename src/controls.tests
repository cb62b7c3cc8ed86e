// Presses every link and button, each on a fresh server. It reads them off the screen, so a new one
// is tried with no change here. A new screen, dialog or menu needs a Stage.
import test_tabs { BrowserTab, Role, css, open_tab, role }
import server/scenarios { wait }
import ../share/helpers { away }
import ../site/src/waiting/list_watcher { ListWatcher }
import ./main { play }
import ./people
import ./helpers/accounts { account_id, invited, signed_in }
import ./helpers/away_entries { list_away }
import ./helpers/offices { five_person_office, friday_office }
import ./helpers/roll_calls { hear, see }
import ./helpers/running_drills { ended_five_person_drill, five_person_drill }
import ./helpers/signal { set_signal, three_give_up }
import ./helpers/tabs { Unmeasured }

with scenarios, test_tabs, ListWatcher = Unmeasured {}

// Who opens the page, and what has happened by then.
type Setting =
  | stranger
  | first_start
  | between_drills
  | with_away_list
  | in_drill
  | warden_in_drill
  | with_unsent_ticks
  | after_drill

// The test opens the address, and presses `opener` if there is one.
table Stage       | setting: Setting   | address: Str       | opener: Str {
  sign_in         | :stranger          | "/"                | ""
  forgot_password | :stranger          | "/forgot-password" | ""
  choose_password | :stranger          | "/reset"           | ""
  nothing_ready   | :first_start       | "/"                | ""
  no_floors       | :first_start       | "/staff"           | ""
  empty_building  | :first_start       | "/building"        | ""
  no_such_screen  | :first_start       | "/nowhere"         | ""
  account_menu    | :first_start       | "/account"         | "Your account"
  all_ready       | :between_drills    | "/"                | ""
  building        | :between_drills    | "/building"        | ""
  edit_floor      | :between_drills    | "/building"        | "Edit First"
  staff           | :between_drills    | "/staff"           | "Select Ada"
  new_employee    | :between_drills    | "/staff"           | "Add someone"
  edit_employee   | :between_drills    | "/staff"           | "Edit Ada"
  importing       | :between_drills    | "/staff"           | "Import"
  away            | :with_away_list    | "/away"            | ""
  new_entry       | :with_away_list    | "/away"            | "Add an entry"
  pasting         | :with_away_list    | "/away"            | "Paste rows"
  accounts        | :between_drills    | "/people"          | ""
  board           | :in_drill          | "/"                | ""
  ending          | :in_drill          | "/"                | "End the drill"
  choose_post     | :in_drill          | "/roll-call"       | ""
  checklist       | :warden_in_drill   | "/"                | ""
  record          | :warden_in_drill   | "/"                | "More about Ada"
  visitor         | :warden_in_drill   | "/"                | "Add a visitor"
  unsent          | :with_unsent_ticks | "/"                | ""
  discarding      | :with_unsent_ticks | "/"                | "Discard"
  reports         | :after_drill       | "/reports"         | ""
  report          | :after_drill       | "/reports/1"       | "It was wrong about Eve"
  past_record     | :after_drill       | "/reports/1"       | "Ada ×2"
}

fn open_in(setting: Setting, address: Str) -> BrowserTab {
  match setting {
    :stranger => open_tab(address)
    :first_start => signed_in("admin").open_tab(address)
    :between_drills => {
      officer = five_person_office()
      _ = invited("ann")
      officer.send(Server.people.set_disabled(account_id(officer, "ann"), true))
      officer.send(Server.people.invite("bo", "bo@example.com", :officer))
      officer.open_tab(address)
    }
    :with_away_list => {
      officer = friday_office()
      list_away(officer, "Ada", away(:on_leave, "2027-01-08", "2027-01-15"))
      officer.open_tab(address)
    }
    :in_drill | :warden_in_drill => {
      (officer, ann, bo) = five_person_drill()
      see(ann, "Ada")
      hear(ann, "Ada", :inside)
      see(bo, "Bea")
      hear(bo, "Cal", :off_site)
      if setting is :in_drill { officer.open_tab(address) } else { ann.open_tab(address) }
    }
    :with_unsent_ticks => {
      phone = three_give_up().1
      phone.set_network(:ok)
      wait(10s)
      phone
    }
    :after_drill => ended_five_person_drill().0.open_tab(address)
  }
}

const kinds: List<Role> = [:button, :link, :menuitem, :checkbox, :switch, :radio]

fn named(tab: BrowserTab, name: Str) -> List<Text> {
  kinds.map(kind => role(kind, name)).filter(target => tab.count(target) > 0)
}

// `screen` writes a control as "[name]", "[name: its text]" or "[name, its state]".
fn controls(tab: BrowserTab) -> List<Text> {
  screen = tab.screen().replace(", on]", "]")
  var targets = List<Text>()
  for piece in screen.split('[').list()[1..] {
    written = piece.cut(']').0
    if written.contains(", disabled") { continue }
    found = named(tab, written) + named(tab, written.cut_last(':').0)
    if found.is_empty() { panic("there's no way to press {written}") }
    for target in found {
      if tab.is_enabled(target) and not targets.has(target) { targets.push(target) }
    }
  }

  // The bar is the same on every screen, and navigation.tests follows its links.
  in_bar = tab.texts(css(".shell > header nav a")).map(name => role(:link, name))
  targets.filter(target => not in_bar.has(target))
}

// A panic on the page or in the server fails a scene by itself.
test "no link or button crashes the page, or leads nowhere" {
  stage = Stage.all[each(0..Stage.all.size)]
  play(() => {
    tab = open_in(stage.setting, stage.address)
    if not stage.opener.is_empty() { tab.click(stage.opener) }
    wait(1s)

    targets = controls(tab)
    expect not targets.is_empty()
    tab.click(targets[each(0..targets.size)])
    wait(1s)
    expect tab.count(css("h1")) > 0 and not tab.is_visible("There's nothing at this address.")
  })
}

fn fill_dialog(tab: BrowserTab, name: Str) {
  is_away_list = tab.address() == "/away"
  row: Text = if is_away_list { "Ben,On leave,2027-01-08,2027-01-15" } else { "{name},First" }
  for (field, text) in [
    ("Its name", name),
    ("Their name", name),
    ("Their floor", "First"),
    ("Where were they?", "First"),
    ("Rows", row[..]),
    ("Who says so?", name),
    ("Who is away?", "Ben"),
    ("Why?", "On leave"),
    ("From (first day)", "2027-01-08"),
    ("To (last day)", "2027-01-15"),
  ] {
    if tab.count(role(:field, field)) > 0 { tab.type(field, text) }
  }

  if tab.count(role(:radio, "On leave")) > 0 { tab.click("On leave") }
}

test "Cancel closes each form's dialog, and saves nothing" {
  stage: Stage =
    each(:edit_floor, :new_employee, :edit_employee, :importing, :new_entry, :pasting, :visitor)
  play(() => {
    tab = open_in(stage.setting, stage.address)
    before = tab.texts(css("main li, main tr"))
    tab.click(stage.opener)
    fill_dialog(tab, "Flo")
    tab.click("Cancel")
    wait(2s)
    expect not tab.is_visible("Cancel") and tab.texts(css("main li, main tr")) == before
  })
}

test "a slow save closes its own dialog, and never one that was opened afterward" {
  stage: Stage = each(
    :edit_floor, :new_employee, :edit_employee, :importing, :new_entry, :pasting, :visitor, :record,
  )
  is_reopened = each(false, true)
  play(() => {
    (tab, save) = (open_in(stage.setting, stage.address), css("dialog .primary"))
    tab.click(stage.opener)
    fill_dialog(tab, "Flo")
    set_signal(tab, :replies_lost)
    tab.click(save)
    wait(35s)  // For the first 30 seconds, a form's own Cancel does nothing.
    if is_reopened {
      tab.click(if stage is :record { "Close" } else { "Cancel" })
      tab.click(stage.opener)
      fill_dialog(tab, "Gus")
    }

    tab.set_network(:ok)
    wait(30s)
    expect tab.is_visible(save) == is_reopened
  })
}
