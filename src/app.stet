// The state of the replay, and what the analyst can do to it. It knows nothing about the screen.
import ./recording { Recording }

// The state is copied for every key, so anything large is Frozen.
pub type App { pub readonly recording: Frozen<Recording> }

pub fn App.new(take recording: Recording) -> App { App { recording: Frozen.of(recording) } }
