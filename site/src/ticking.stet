// Sends a warden's ticks, and keeps those that give up, whichever screen is showing.
import calls { CallError }
import locale
import uuid
import widgets/dialog
import widgets/toasts
import ../../share/occupant { Occupant }
import ../../share/texts { PlaceName }
import ../../src/sightings
import ./presses { Press, Presses }

const patience = 30s

pub var held = Presses()
var last_answer = Clock.monotonic()

pub action tick(number: Int, person: Occupant, point: PlaceName) {
  overlap if running

  id = uuid.v4(Random.bytes(16))
  press = Press {
    id,
    number,
    person_id: person.id,
    name: person.label(),
    point,
    heard: person.heard(),
    is_replacement: @held.by_row.has((number, person.id)),
  }

  @held.add(press)
  await send(press) catch error {
    @held.forget(press)
    fail error  // The page shows it.
  }
}

pub action send_again() {
  overlap if running

  unsent = @held.at(:unsent)
  for press in unsent { @held.move(press, :sending_again) }
  reasons = await all_of(unsent, press => await refusal_of(press))

  var refused = Map<Text, List<Press>>()
  for i, reason in reasons {
    if reason is some(why) { refused.get_or_insert(why, []).push(unsent[i]) }
  }

  for why, group in refused {
    toasts.show("{describe(group)}: {why}", kind: :error, duration: 0s)
    for press in group { @held.forget(press) }
  }
}

fn refusal_of(press: Press) -> Text? {
  await send(press) catch error { return error.message }
  none
}

fn describe(group: [Press]) -> Text {
  if group.size > 5 { return "{group.size} ticks" }
  locale.list(group.map(it => it.name))
}

// A tick that gives up while the question is open wasn't asked about, so it's kept.
pub action discard() {
  skip if running

  unsent = @held.at(:unsent)
  is_sure = await dialog.confirm(
    "Discard {unsent.size.with_noun("unsent tick", "unsent ticks")}?",
    detail: "You'd have to find each person and tick them again.",
    accept: "Yes, discard",
    decline: "No, keep",
    is_destructive: true,
  )

  if not is_sure { return }
  for press in unsent { @held.forget(press) }
}

pub fn forget_saved(number: Int, people: [Occupant]) {
  for press in @held.saved_in(number, people) { @held.forget(press) }
}

// Leaves the press as unsent if it doesn't get through, and fails if it's refused.
fn send(press: Press) {
  on_exit(() => @held.move(press, :unsent))
  began = Clock.monotonic()
  loop {
    // With no timeout, a tick that may have arrived would wait for the signal to come back, and
    // hold up the rest. The margin leaves time for a try at the last moment.
    await calls.with_timeout(max(time_left(began), 0s) + 2s, () => {
      await Server.sightings.tick(
        press.number, press.person_id, press.point, press.heard, press.id, press.is_replacement,
      )
    }) catch error {
      if is_refusal(error) {
        @last_answer = Clock.monotonic()
        fail error
      }

      // The session has ended, or a network's redirect looks like that. Whoever signs in next may
      // be someone else, so it isn't tried again by itself.
      if error.kind is :signed_out or time_left(began) <= 0s { return }
      await sleep(1s)
      continue
    }

    @last_answer = Clock.monotonic()
    @held.forget(press)
    return
  }
}

// Whether the server itself has said no to this tick. Two other failures look like that:
// - After a call that got no reply, Stet fails that button's next one by itself, in case it's a
//   duplicate. That has no status. It may be someone else's tick, so it has to be tried again.
// - A gateway's 413 counts as invalid, though no tick is too large for the server.
fn is_refusal(error: CallError) -> Bool {
  match error.kind {
    :invalid | :forbidden | :not_found => error.status is some(status) and status != 413
    :failed => error.fault == :page_out_of_date
    :unreachable | :uncertain | :signed_out => false
  }
}

// Ticks go one at a time, so on a slow signal one may wait long for its turn.
fn time_left(began: MonotonicTime) -> Duration {
  patience - (Clock.monotonic() - max(began, @last_answer))
}
