// What each color means, wherever it's used. Nothing is told by color alone.
import extra/tui { Style }

pub const faint = Style { dim: true }
pub const strong = Style { bold: true }
pub const short = Style { color: :yellow }
pub const long = Style { color: :cyan }
pub const motion = Style { color: :green }

// A trigger or an event.
pub const alarm = Style { color: :red, bold: true }

// A station that can't hear.
pub const deaf = Style { color: :magenta }

// The analyst's marks.
pub const quake = Style { color: :green, reverse: true }
pub const noise = Style { color: :white, reverse: true }
