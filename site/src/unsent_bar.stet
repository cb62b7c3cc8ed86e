// One bar for all the ticks that weren't sent.
import ./ticking

live unsent = ticking.held.at(:unsent).size
live on_their_way = ticking.held.at(:sending_again).size

// It stays while they're sent again, so that a second tap doesn't land on the row behind it.
pub live is_shown = @unsent + @on_their_way > 0

pub view UnsentBar() {
  if @is_shown {
    // waiting/measuring.stet knows by this class that the bar covers a part of the list.
    <aside class="unsent-bar screen-only" aria-label="Unsent ticks">
      <p role="status">
        if @unsent > 0 {
          "{@unsent.with_noun("tick wasn't", "ticks weren't")} sent"
        } else {
          "Sending {@on_their_way.with_noun("tick", "ticks")} again…"
        }
      </p>
      <button class="primary" disabled={@unsent == 0} on.click={ticking.send_again()}>
        "Send again"
      </button>
      <button disabled={@unsent == 0} on.click={ticking.discard()}>"Discard"</button>
    </aside>
  }
}
