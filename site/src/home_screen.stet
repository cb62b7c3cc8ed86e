// The first screen.
import ../../src/drills
import ./layout { Shell }
import ./roll_call_screen { RollCall }

view HomeScreen() at "/" in Shell {
  live current = await Server.drills.current()

  <RollCall current={@current}/>
}
