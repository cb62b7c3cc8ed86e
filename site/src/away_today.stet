// Today as the away list has it: the server's date, in this browser's time zone.
import locale
import time
import ../../src/away_list

pub fn time_zone() -> Text { locale.zone_name() else "" }

// Draws `children` once the server has said what day it is, and follows it past midnight.
pub view Today(children: view(time.Date)) {
  live today = Server.away_list.today(time_zone())

  if @today is some(day) { children(day) }
}

pub view AwayCount(today: time.Date) {
  live count = Server.away_list.count(today)

  if @count is some(away) { "{away.with_noun("person is", "people are")} away today." }
}
