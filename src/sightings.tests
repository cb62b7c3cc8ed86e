import tasks
import server/scenarios { TestClient, anonymous, kill, start, wait }
import ../share/story { Story }
import ../share/tally { Tally }
import ./drills
import ./hearsay
import ./main { play }
import ./reports
import ./helpers/roll_calls { current_roll, hear, nothing_heard, occupant, see, take_back_tick }
import ./helpers/running_drills { end_drill, five_person_drill, start_drill }

with scenarios

test "someone whom two wardens tick at once counts once, and both ticks are kept" {
  play(() => {
    (officer, ann, bo) = five_person_drill()
    (wardens, ada) = ([ann, bo], occupant(officer, "Ada").id)
    points = ["Green", "Car park"]
    simulate(only: [], () => {
      _ = tasks.map_index(
        2,
        i => wardens[i].post_call(Server.sightings.tick(1, ada, points[i], nothing_heard)),
      )
    })

    ticks = occupant(officer, "Ada").sightings.map(it => "{it.stamp.warden} at {it.point}")
    expect ticks.sorted() == ["ann at Green", "bo at Car park"]
    expect Tally.of(current_roll(officer).people) == Tally { seen: 1, reported: 0, unaccounted: 4 }
  })
}

test "a tick for an earlier drill is refused, even from a warden who is posted in this one" {
  play(() => {
    (officer, ann, _) = five_person_drill()
    stale_tick = Server.sightings.tick(1, occupant(ann, "Ada").id, "Green", nothing_heard)
    end_drill(officer)
    start_drill(officer)
    expect see(ann, "Ada") fails e and e.message == "Choose your assembly point first."
    ann.send(Server.sightings.take_post(2, "Green"))
    expect ann.send(stale_tick) fails e
      and e.message == "Drill 1 has ended, so that wasn't recorded. Drill 2 is under way now."
    expect occupant(officer, "Ada").sightings.is_empty()
  })
}

test "a warden takes back only their own tick, and the other's still counts" {
  play(() => {
    (officer, ann, bo) = five_person_drill()
    see(ann, "Ada")
    see(bo, "Ada")
    expect not occupant(bo, "Ada").sightings[0].stamp.may_withdraw
    expect take_back_tick(bo, "Ada") fails e and e.kind is :forbidden
    take_back_tick(ann, "Ada")
    take_back_tick(officer, "Ada")
    ada = occupant(officer, "Ada")
    expect ada.status() is :seen
    expect ada.sightings.map(it => it.stamp.withdrawn_by else "nobody") == ["ann", "nobody"]
  })
}

test "a drill isn't ended on the strength of a tick that has been taken back" {
  play(() => {
    (officer, ann, _) = five_person_drill()
    for name in ["Ada", "Bea", "Cal", "Dan", "Eve"] { see(ann, name) }
    take_back_tick(ann, "Cal")
    expect officer.send(Server.drills.finish(1, [])) fails e
      and e.message.contains("Cal is now unaccounted for")
    see(ann, "Cal")
    officer.send(Server.drills.finish(1, []))
  })
}

test "a tick that races the end of its drill is in the saved totals, or else is refused" {
  play(() => {
    (officer, ann, _) = five_person_drill()
    everyone = current_roll(officer).people.map(it => it.id)
    replies = simulate(only: [], () => tasks.map_index(2, i => {
      if i == 0 {
        return ann.post_call(Server.sightings.tick(1, everyone[0], "Green", nothing_heard))
      }

      officer.post_call(Server.drills.finish(1, everyone))
    }))

    seen = if replies[0].contains("Drill 1 has ended") { 0 } else { 1 }
    expected = Tally { seen, reported: 0, unaccounted: 5 - seen }
    expect officer.send(Server.reports.list())[0].tally == expected
    expect Tally.of(officer.send(Server.reports.one(1)).people) == expected
  })
}

test "of ending a drill and taking back someone's only tick at once, just one succeeds" {
  play(() => {
    (officer, ann, _) = five_person_drill()
    see(ann, "Ada")
    ada = occupant(ann, "Ada")
    others = current_roll(officer).people.map(it => it.id).filter(id => id != ada.id)
    replies = simulate(only: [], () => tasks.map_index(2, i => {
      if i == 0 {
        return ann.post_call(Server.sightings.withdraw(1, ada.id, ada.sightings[0].id))
      }

      officer.post_call(Server.drills.finish(1, others))
    }))

    expect replies[0].contains("Drill 1 has ended")
      != replies[1].contains("Ada is now unaccounted for")
  })
}

test "a stranger, a made-up person and a made-up place are refused" {
  play(() => {
    (_, ann, _) = five_person_drill()
    ada = occupant(ann, "Ada").id
    expect anonymous().send(Server.sightings.tick(1, ada, "Green", nothing_heard)) fails e
      and e.kind is :signed_out
    expect ann.send(Server.sightings.tick(1, "nobody", "Green", nothing_heard)) fails e
      and e.kind is :not_found
    expect ann.send(Server.sightings.tick(2, ada, "Green", nothing_heard)) fails e
      and e.kind is :not_found
    expect ann.send(Server.sightings.tick(1, ada, "Pub", nothing_heard)) fails e
      and e.message == "That isn't one of this drill's assembly points."
    expect ann.send(Server.sightings.take_post(1, "Pub")) fails e and e.kind is :invalid
  })
}

test "a tick can't claim to have heard made-up hearsay, or someone else's" {
  play(() => {
    (_, ann, bo) = five_person_drill()
    hear(bo, "Bea", :inside)
    heard = each(Heard { last_id: "z" }, occupant(ann, "Bea").heard())
    expect ann.send(Server.sightings.tick(1, occupant(ann, "Ada").id, "Green", heard)) fails e
      and e.kind is :not_found
  })
}

test "a tick that races word that they're inside never clears it" {
  play(() => {
    (officer, ann, bo) = five_person_drill()
    ada = occupant(ann, "Ada")
    simulate(only: [], () => {
      _ = tasks.map_index(2, i => {
        if i == 0 {
          return ann.post_call(Server.sightings.tick(1, ada.id, "Green", ada.heard()))
        }

        bo.post_call(Server.hearsay.record(1, ada.id, Story {
          whereabouts: :inside,
          source: "Cal",
        }))
      })
    })

    expect occupant(officer, "Ada").may_have_gone_back_in()
  })
}

test "a tick is saved once through crashes and lost replies, and outlasts a restart" {
  play(() => {
    (officer, ann, _) = five_person_drill()
    ticking = Server.sightings.tick(1, occupant(ann, "Ada").id, "Green", nothing_heard)
    same_call = ann.with_header("idempotency-key", "first-tick")
    _ = simulate(() => same_call.post_call(ticking))
    same_call.send(ticking)
    kill()
    start([])
    expect occupant(officer, "Ada").sightings.size == 1
  })
}

fn press_ada(warden: TestClient, press_number: u64) {
  press_id = Uuid { high: 0, low: press_number }
  warden.send(
    Server.sightings.tick(1, occupant(warden, "Ada").id, "Green", nothing_heard, press_id)
  )
}

test "a press that comes again changes nothing, even after a restart or once it's taken back" {
  play(() => {
    (officer, ann, _) = five_person_drill()
    press_ada(ann, 1)
    if each(false, true) { take_back_tick(officer, "Ada") }
    before = occupant(officer, "Ada").sightings
    wait(1m)
    kill()
    start([])
    press_ada(ann, 1)
    expect before.size == 1 and occupant(officer, "Ada").sightings == before
  })
}

test "copies of one press that arrive at once save one tick" {
  play(() => {
    (officer, ann, _) = five_person_drill()
    simulate(only: [], () => { _ = tasks.map_index(3, _ => press_ada(ann, 1)) })
    expect occupant(officer, "Ada").sightings.size == 1
  })
}

test "another press is another tick, and so is another warden's with the same id" {
  play(() => {
    (officer, ann, bo) = five_person_drill()
    press_ada(ann, 1)
    press_ada(ann, 2)
    press_ada(bo, 1)
    expect occupant(officer, "Ada").sightings.map(it => it.stamp.warden) == ["ann", "ann", "bo"]
  })
}

test "a press that comes again after its drill is refused, but isn't said to be unrecorded" {
  play(() => {
    (officer, ann, _) = five_person_drill()
    ticking = Server.sightings.tick(1, occupant(ann, "Ada").id, "Green", nothing_heard, uuid.nil)
    ann.send(ticking)
    end_drill(officer)
    expect ann.send(ticking) fails e
      and e.message == "Drill 1 has ended, but that had already been recorded."
  })
}

test "a replacement is added unless its own warden's tick already says the same" {
  (is_by_ann, point, has_heard) = (each(true, false), each("Green", "Car park"), each(false, true))
  play(() => {
    (officer, ann, bo) = five_person_drill()
    press_ada(if is_by_ann { ann } else { bo }, 1)
    hear(bo, "Ada", :inside)
    ada = occupant(ann, "Ada")
    heard = if has_heard { ada.heard() } else { nothing_heard }
    ann.send(Server.sightings.tick(1, ada.id, point, heard, uuid.nil, true))
    is_the_same = is_by_ann and point == "Green" and not has_heard
    expect occupant(officer, "Ada").sightings.size == if is_the_same { 1 } else { 2 }
  })
}
