// What a warden has been told about someone whom they can't see.
import ./texts { Note, PlaceName, Source }

pub type Whereabouts =
  | at_home
  | on_leave
  | off_sick
  | off_site
  | at_point(PlaceName)
  | inside
  | listed_away  // Only the away list says this. Wardens read it, so the reason is kept elsewhere.

pub data Story { whereabouts: Whereabouts, source: Source, note: Note = "" }

pub const listed_story = Story { whereabouts: :listed_away, source: "the away list" }

pub fn Whereabouts.label(self) -> Text {
  match self {
    :at_home => "Working from home"
    :on_leave => "On leave"
    :off_sick => "Off sick"
    :off_site => "Off site"
    :at_point(point) => "At {point}"
    :inside => "Still inside"
    :listed_away => "Listed as away"
  }
}

// Why someone is on the away list.
pub type Reason = at_home | on_leave | off_sick | off_site

pub fn Reason.label(self) -> Text {
  match self {
    :at_home => Whereabouts.at_home.label()
    :on_leave => Whereabouts.on_leave.label()
    :off_sick => Whereabouts.off_sick.label()
    :off_site => Whereabouts.off_site.label()
  }
}
