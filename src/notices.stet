// The messages at the foot of the screen, which stay until the next key.

// Saving the marks goes on between keys, and shows or withdraws a notice each time that it's tried.
// A `pinned` notice outlasts that.
pub type Notices { pinned: Text = "", latest: Text = "" }

pub fn Notices.new() -> Notices { Notices {} }

// This replaces any notice that isn't pinned.
pub fn Notices.show(edit self, text: Str) { @latest = text }

pub fn Notices.withdraw(edit self) { @latest.clear() }

pub fn Notices.pin(edit self, text: Str) { @pinned = text }

// Takes away the pinned notice too.
pub fn Notices.clear(edit self) { self = Notices {} }

pub fn Notices.text(self) -> Text {
  [@pinned, @latest].filter(text => not text.is_empty()).join(". ")
}
