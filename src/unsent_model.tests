// A warden who ticks, sends again and discards at random, while her signal and her session come and
// go.
import test_tabs { BrowserTab, css, role }
import server/scenarios { TestClient, becomes_true, wait }
import ../site/src/waiting/list_watcher { ListWatcher }
import ./main { play }
import ./people
import ./helpers/accounts { account_id, sign_in_by_form }
import ./helpers/roll_calls { saved_ticks }
import ./helpers/running_drills { ground_floor_drill }
import ./helpers/signal { Signal, bar, four, not_sent, set_signal }
import ./helpers/tabs { Unmeasured }

with scenarios, test_tabs, ListWatcher = Unmeasured {}

type Person = Int where 0 <= it < 4
type Deed = tick(Person) | send_again | discard | sign_in_again
data Step { signal: Signal, deed: Deed, waits_long: Bool }
type Steps = List<Step> where 6 <= it.size <= 12

fn click_if_offered(phone: BrowserTab, label: Str) -> Bool {
  if phone.count(role(:button, label)) == 0 or phone.is_disabled(label) { return false }
  phone.click(label)
  true
}

// Disabling an account ends its sessions. Any tick that's on its way finds that out first.
fn sign_in_again(olga: TestClient, phone: BrowserTab) {
  ann_id = account_id(olga, "ann")
  for is_disabled in [true, false] { olga.send(Server.people.set_disabled(ann_id, is_disabled)) }
  phone.set_network(:ok)
  expect becomes_true(2m, () => phone.is_visible("Your session has ended."))
  wait(5s)
  sign_in_by_form(phone, "ann", "a-password")
}

test "no tick is lost unawares, shown before it's saved, or saved twice" (steps: Steps) {
  set_time_limit(3m)
  play(() => {
    (olga, ann, _) = ground_floor_drill(four)
    phone = ann.open_tab("/")

    // Whom she has ticked and not discarded. A discarded tick may have been saved, so each fresh
    // start allows one more.
    var is_owed = List.filled(4, false), allowed = List.filled(4, 0)
    for step in steps {
      set_signal(phone, step.signal, optional: true)
      wait(1s)
      match step.deed {
        :tick(i) => if click_if_offered(phone, "I see {four[i]}") and not is_owed[i] {
          is_owed[i] = true
          allowed[i] += 1
        }
        :send_again => _ = click_if_offered(phone, "Send again")
        :sign_in_again => sign_in_again(olga, phone)
        :discard => {
          marked = not_sent(phone)
          if click_if_offered(phone, "Discard") {
            phone.click("Yes, discard")
            for i, name in four {
              if marked.has(name) { is_owed[i] = false }
            }
          }
        }
      }

      wait(if step.waits_long { 35s } else { 3s })
      (shown, saved, marked) = (phone.texts(css(".tick")), saved_ticks(olga), not_sent(phone))
      expect marked.is_empty() or bar(phone).starts_with("{marked.size} tick")
      for i, name in four {
        count = saved.count(it => it == name)
        expect count <= allowed[i] and (count > 0 or shown[i] != "Ticked")
        expect not is_owed[i] or count > 0 or marked.has(name) or shown[i] == "Sending…"
      }
    }

    phone.set_network(:ok)
    wait(35s)
    _ = click_if_offered(phone, "Send again")
    wait(10s)
    expect bar(phone) == ""
    saved = saved_ticks(olga)
    for i, name in four {
      count = saved.count(it => it == name)
      expect count <= allowed[i] and (count > 0 or not is_owed[i])
    }
  })
}
