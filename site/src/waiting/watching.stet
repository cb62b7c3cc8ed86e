// Listens to the browser, and starts a wait for each "Here" that a change has disturbed.
import browser
import ./list_watcher { ListWatcher }
import ./measuring
import ./snapshot { Snapshot, disturbed, nothing_shown }
import ./waits

var latest = nothing_shown

// Draw this beside the list. It shows nothing.
pub view WatchList() {
  task watch {
    on_exit(() => waits.set_watched(false))
    await next_draw()
    remember(nothing_shown)
    ListWatcher.watch()
    waits.set_watched(true)
    await until false
  }
}

pub data BrowserWatcher {}

pub BrowserWatcher is ListWatcher {
  fn watch(self) { listen() }
}

fn listen() {
  list = measuring.find_list()
  look(list)
  MutationObserver(_ => look(list))
    .observe(document.body, child_list: true, character_data: true, subtree: true)
  window.on_resize(_ => look(list))
  if window.visual_viewport is some(viewport) { viewport.on_resize(_ => look(list)) }
  document.on_visibilitychange(_ => look(list))
  document.on_pointerdown(_ => waits.note_touch(), capture: true)

  // A warden's own scrolling starts no wait.
  window.on_scroll(_ => remember(measuring.after_scrolling(@latest, list)))
}

fn look(list: HTMLElement) {
  now = measuring.take_snapshot(list)
  if @latest.is_all_covered and not now.is_all_covered { waits.start_for_all() }
  person_ids = disturbed(@latest, now)
  if not person_ids.is_empty() { waits.start_for(person_ids) }
  remember(now)
}

fn remember(take now: Snapshot) {
  waits.set_in_view(now.buttons.keys())
  @latest = now
}
