// The first screen. An officer starts and watches a drill here, and a warden calls the roll.
import ../../src/account
import ../../src/drills
import ./board { Board }
import ./layout { Shell }
import ./roll_call_screen { RollCall }
import ./start_drill { StartDrill }

view HomeScreen() at "/" in Shell {
  live current = await Server.drills.current()
  live is_officer = await Server.account.is_officer()

  if not @is_officer {
    <RollCall current={@current}/>
  } else if @current is some(roll) {
    <Board roll={roll} key={roll.number}/>
  } else {
    <StartDrill/>
  }
}
