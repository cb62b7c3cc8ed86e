// The texts that people type. A form shows the message that follows each `where`.

pub type PlaceName = Text
  where not it.is_blank() and it.char_count() <= 60, "Enter a name of up to 60 characters."

pub type PersonName = Text
  where not it.is_blank() and it.char_count() <= 100, "Enter a name of up to 100 characters."

pub type Department = Text where it.char_count() <= 60, "Keep this to 60 characters."

pub type Phone = Text where it.char_count() <= 30, "Keep the phone number to 30 characters."

// Who a piece of hearsay came from.
pub type Source = Text
  where not it.is_blank() and it.char_count() <= 100, "Say who told you, in up to 100 characters."

pub type Note = Text where it.char_count() <= 300, "Keep the note to 300 characters."

pub type Scenario = Text where it.char_count() <= 100, "Keep the scenario to 100 characters."
