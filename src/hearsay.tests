import server/scenarios
import ../share/tally { Tally }
import ./main { play }
import ./helpers/roll_calls { current_roll, hear, occupant, see, take_back_tick }
import ./helpers/running_drills { end_drill, five_person_drill, start_drill }

with scenarios

test "hearsay neither counts as a sighting nor overrides one, and is kept beside it" {
  play(() => {
    (officer, ann, bo) = five_person_drill()
    hear(ann, "Bea", :at_point("Car park"))
    hear(bo, "Bea", :at_point("Car park"))
    see(ann, "Ada")
    hear(bo, "Ada", :at_home)
    expect Tally.of(current_roll(officer).people) == Tally { seen: 1, reported: 1, unaccounted: 3 }
    expect occupant(officer, "Ada").status() is :seen

    take_back_tick(ann, "Ada")
    expect occupant(officer, "Ada").status() is :reported
  })
}

test "hearsay is taken back by its warden or an officer, and by nobody else" {
  play(() => {
    (officer, ann, bo) = five_person_drill()
    hear(ann, "Ada", :on_leave)
    ada = occupant(ann, "Ada")
    withdrawing = Server.hearsay.withdraw(1, ada.id, ada.hearsay[0].id)
    expect bo.send(withdrawing) fails e and e.kind is :forbidden
    allowed = [ann, officer]
    allowed[each(0, 1)].send(withdrawing)
    expect occupant(bo, "Ada").status() is :unaccounted
  })
}

test "hearsay about an earlier drill or a made-up place is refused" {
  play(() => {
    (officer, ann, _) = five_person_drill()
    expect hear(ann, "Ada", :at_point("Pub")) fails e and e.kind is :invalid
    story = Story { whereabouts: :at_home, source: "Cal" }
    stale = Server.hearsay.record(1, occupant(ann, "Ada").id, story)
    end_drill(officer)
    start_drill(officer)
    expect ann.send(stale) fails e and e.message.contains("Drill 1 has ended")
    expect occupant(ann, "Ada").hearsay.is_empty()
  })
}
