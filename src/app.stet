// The state of the interface, and what the player can do to it.
import ./day { Day, Lane }
import ./trip { Message }

pub type App {
  pub readonly day: Day,
  pub readonly selected: Lane = 0,
  pub readonly is_paused: Bool = false,
  pub readonly is_fast: Bool = false,
}

pub fn App.new(take day: Day) -> App { App { day } }

pub fn App.select(edit self, lane: Lane) { @selected = lane }

// Goes around from the last canyon to the first, and back.
pub fn App.move_selection(edit self, step: Int) { @selected = (@selected + step).floor_mod(3) }

pub fn App.send(edit self, message: Message) { @day.send(@selected, message) }

pub fn App.toggle_pause(edit self) { @is_paused = not @is_paused }
pub fn App.toggle_fast(edit self) { @is_fast = not @is_fast }

pub fn App.is_running(self) -> Bool { not @is_paused and not @day.is_over() }

// Returns how long a minute on the island takes. The clock slows while there's a call to answer.
pub fn App.minute_length(self) -> Duration {
  if @day.descents.any(descent => descent.needs_answer()) { return 900ms }
  if @is_fast { 100ms } else { 400ms }
}

pub fn App.tick(edit self) { @day.advance() }
