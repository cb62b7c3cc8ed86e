// A "Here" waits for a second after it appears, is uncovered or moves, since a tap that soon was
// meant for something else. This goes by what's on the screen, so it needn't know why that changed.
import browser
import ./screen { Screen }
import ./sight { Area, Sight, disturbed }

const wait = 1s

var is_watching = false
var last_sight = Sight {}
var waits_by_person = Map<Text, Int>()
var waiting_at_touch = Set<Text>()

// A wait for the whole list only turns off the buttons that are in view, or come into it, since
// thousands would take seconds.
live waiting =
  Set.of(if hold_all.running { @last_sight.buttons.keys() } else { @waits_by_person.keys() })

// Draw this beside the list. Until it's watching, as before the page's script has come, all wait.
pub view Watcher() {
  task watch {
    on_exit(() => @is_watching = false)
    await next_draw()
    @last_sight = Sight {}
    Screen.watch()
    @is_watching = true
    await until false
  }
}

pub fn is_waiting(person_id: Str) -> Bool { not @is_watching or @waiting.has(person_id) }

// A finger that lands during the wait may lift after it. A key has no click count.
pub fn is_meant_for(person_id: Str, click_count: Int) -> Bool {
  if hold_all.running or is_waiting(person_id) { return false }
  click_count == 0 or not @waiting_at_touch.has(person_id)
}

action hold_all() {
  restart if running

  await let_it_be_seen()
}

action hold(ids: List<Text>) {
  overlap if running

  for id in ids { @waits_by_person.get_or_insert(id, 0) += 1 }
  await let_it_be_seen()
  for id in ids { @waits_by_person.get_or_insert(id, 0) -= 1 }
  @waits_by_person.retain((_, count) => count > 0)
}

// A long list takes a while to draw, so the second starts when it's shown.
fn let_it_be_seen() {
  _ = await Window.next_frame()
  await sleep(wait)
}

pub data BrowserScreen {}

pub BrowserScreen is Screen {
  fn watch(self) { listen() }
}

fn listen() {
  list = document.query_selector("ul.checklist") else panic("the list has been drawn")
  look(list)
  MutationObserver(_ => look(list))
    .observe(document.body, child_list: true, character_data: true, subtree: true)
  window.on_resize(_ => look(list))
  if window.visual_viewport is some(viewport) { viewport.on_resize(_ => look(list)) }
  document.on_visibilitychange(_ => look(list))
  document.on_pointerdown(_ => @waiting_at_touch = @waiting, capture: true)
  window.on_scroll(_ => {
    @last_sight.buttons = buttons_in_view(list)
    @last_sight.scrolled = pixels(window.scroll_y)
  })
}

fn look(list: HTMLElement) {
  covers = covers_in(document.body, list)
  sight = Sight {
    buttons: buttons_in_view(list),
    covers: covers.map(area_of) + [keyboard()],
    is_all_covered: document.hidden or covers.any(it => it.matches("dialog")),
    search: list.get_attribute("data-search") else "",
    scrolled: pixels(window.scroll_y),
    list_layout: (list.offset_top, list.offset_width, list.offset_height),
  }

  if @last_sight.is_all_covered and not sight.is_all_covered { hold_all() }
  ids = disturbed(@last_sight, sight)
  if not ids.is_empty() { hold(ids) }
  @last_sight = sight
}

fn buttons_in_view(list: HTMLElement) -> Map<Text, Area> {
  rows = list.children.list()
  first = rows.partition_point(row => area_of(row).bottom <= 0)
  end = rows.partition_point(row => area_of(row).top < pixels(window.inner_height))
  buttons = rows[first..end].filter_map(row => row.query_selector("button[data-person]"))
  Map.of(buttons, it => (it.get_attribute("data-person") else "", area_of(it)))
}

// Menus, toasts and Stet's notices are all popovers. One query would be slow, since it would search
// every row of the list too.
fn covers_in(element: browser.Element, list: HTMLElement) -> List<browser.Element> {
  if element.matches("dialog, [popover], .unsent-bar") { return [element] }
  if element.is_same_node(list) { return [] }
  element.children.list().flat_map(it => covers_in(it, list))
}

fn area_of(element: browser.Element) -> Area {
  box = element.get_bounding_client_rect()
  Area {
    left: pixels(box.left),
    top: pixels(box.top),
    right: pixels(box.right),
    bottom: pixels(box.bottom),
  }
}

// A phone's keyboard hides the foot of the window.
fn keyboard() -> Area {
  (right, bottom) = (pixels(window.inner_width), pixels(window.inner_height))
  top = window.visual_viewport.map(it => pixels(it.height)) else bottom
  Area { left: 0, top, right, bottom }
}

fn pixels(length: F64) -> Int { length.round().to_int() else panic("a length is finite") }
