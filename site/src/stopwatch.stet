// Times since the alarm.
import ../../src/drills

pub fn stopwatch(elapsed: Duration) -> Text {
  seconds = max(0, elapsed.seconds())
  if seconds < 3600 { return "{seconds / 60}:{(seconds % 60).zero_pad(2)}" }
  "{seconds / 3600}:{(seconds / 60 % 60).zero_pad(2)}:{(seconds % 60).zero_pad(2)}"
}

expect [-1s, 59.9s, 605s, 3661s].map(stopwatch) == ["0:00", "0:59", "10:05", "1:01:01"]

// This goes by the server's clock, as each tick's time does, since a phone's may be wrong.
pub view RunningClock(since: Moment) {
  var now: Moment? = none

  task keep_time {
    server_now = await Server.drills.clock() catch _ { Clock.now() }
    correction = server_now - Clock.now()
    loop {
      @now = Clock.now() + correction
      await sleep(1s)
    }
  }

  <span class="clock" role="timer" aria-label="Time since the alarm">
    if @now is some(now) { {stopwatch(now - since)} }
  </span>
}
