// Takes a snapshot of a warden's list from the browser's layout. It finds things by the classes and
// attributes that checklist.stet and unsent_bar.stet draw, and no other file here looks for those.
import browser
import ./snapshot { Area, ListLayout, Snapshot }

pub fn find_list() -> HTMLElement {
  document.query_selector("ul.checklist") else panic("the list has been drawn")
}

pub fn take_snapshot(list: HTMLElement) -> Snapshot {
  covers = covers_in(document.body, list)
  Snapshot {
    buttons: buttons_in_view(list),
    covers: covers.map(area_of) + [keyboard()],
    is_all_covered: document.hidden or covers.any(it => it.matches("dialog")),
    search: list.get_attribute("data-search") else "",
    scrolled: pixels(window.scroll_y),
    layout: ListLayout {
      top: list.offset_top,
      width: list.offset_width,
      height: list.offset_height,
    },
  }
}

// Scrolling is frequent, so this measures just what it changes.
pub fn after_scrolling(before: Snapshot, list: HTMLElement) -> Snapshot {
  Snapshot { ..before, buttons: buttons_in_view(list), scrolled: pixels(window.scroll_y) }
}

fn buttons_in_view(list: HTMLElement) -> Map<Text, Area> {
  rows = list.children.list()
  first = rows.partition_point(row => area_of(row).bottom <= 0)
  end = rows.partition_point(row => area_of(row).top < pixels(window.inner_height))
  buttons = rows[first..end].filter_map(row => row.query_selector("button[data-person]"))
  Map.of(buttons, it => (it.get_attribute("data-person") else "", area_of(it)))
}

// Menus, toasts and Stet's notices are all popovers. One query would be slow, since it would search
// every row of the list too.
fn covers_in(element: browser.Element, list: HTMLElement) -> List<browser.Element> {
  if element.matches("dialog, [popover], .unsent-bar") { return [element] }
  if element.is_same_node(list) { return [] }
  element.children.list().flat_map(it => covers_in(it, list))
}

fn area_of(element: browser.Element) -> Area {
  box = element.get_bounding_client_rect()
  Area {
    left: pixels(box.left),
    top: pixels(box.top),
    right: pixels(box.right),
    bottom: pixels(box.bottom),
  }
}

// A phone's keyboard hides the foot of the window.
fn keyboard() -> Area {
  (right, bottom) = (pixels(window.inner_width), pixels(window.inner_height))
  top = window.visual_viewport.map(it => pixels(it.height)) else bottom
  Area { left: 0, top, right, bottom }
}

fn pixels(length: F64) -> Int { length.round().to_int() else panic("a length is finite") }
