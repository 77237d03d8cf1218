// A player at the game, with no terminal. The tests in this folder play through it.
import extra/term_ui as ui
import extra/tui { Frame }
import ../app { App }
import ../day { Descent, clock_time }
import ../slope { Minute }
import ../view
import ../weather { day_length }

pub const up = "\x1b[A"
pub const left = "\x1b[D"
pub const right = "\x1b[C"
pub const down = "\x1b[B"

// On this seed's Monday, the quick group is in Fern Gorge, which stays dry. If its calls are
// answered at once, they come at 08:06 (H), 08:33 (R), 08:57 (H) and 09:18 (R).
pub const dry_day = 5

// This is the seed for a test that needs no special weather. On its Monday, the quick group is in
// Fern Gorge too, but has a WARNING if it's at the R by 08:33.
pub const usual_day = 1

pub data Player { app: App, session: ui.Session }

pub fn Player.of(take app: App) -> Player { Player { app, session: ui.Session.new((80, 24)) } }

// Starts as Monday's groups set off.
pub fn Player.new(seed: Int = usual_day) -> Player {
  var player = Player.of(App.new(seed))
  player.press("\r\r\r")
  player
}

// Looking at the game

pub fn Player.frame(edit self) -> Frame {
  @session.render((edit provider) => with ui.View = edit provider { view.show(edit @app) })
}

pub fn Player.screen(edit self) -> Text { @frame().text() }
pub fn Player.now(self) -> Minute { @app.week.today.now }

// Most tests follow the first group, which is in Fern Gorge. These three are about it.
pub fn Player.fern_gorge(self) -> Descent { @app.week.today.descents[0] }
pub fn Player.title(edit self) -> Text { @screen().lines()[2] }
pub fn Player.lane(edit self) -> Text { @screen().lines()[2..8].join("\n") }

// Letting time pass

// The game plays at most one minute each time that it's drawn, and no minute is longer than this.
const whole_minute = 1s

// Lets time pass a step at a time, for as long as `goes_on` says, given the screen, the game and
// the time so far. Returns that time.
fn Player.run_while(
  edit self,
  step: Duration,
  goes_on: fn(Str, App, Duration) -> Bool,
) -> Duration {
  var waited = 0ms
  loop {
    screen = @screen()
    if not goes_on(screen, @app, waited) { return waited }
    @session.advance(step)
    waited += step
  }
}

pub fn Player.wait(edit self, time: Duration) {
  _ = @run_while(100ms, (_, _, waited) => waited < time)
}

// Waits long enough for this many minutes, whether or not the clock is running.
pub fn Player.wait_minutes(edit self, count: Int) {
  _ = @run_while(whole_minute, (_, _, waited) => waited < whole_minute * count)
}

pub fn Player.wait_for(edit self, text: Str) {
  _ = @run_while(100ms, (screen, _, _) => not screen.contains(text))
}

// Returns how long the screen takes to show another minute.
pub fn Player.time_minute(edit self) -> Duration {
  heading = "Monday {clock_time(@now())}"
  @run_while(100ms, (screen, _, waited) => screen.contains(heading) and waited < 2s)
}

// Lets the clock run, and returns what it shows when it pauses, or none if it gets past `minute`.
pub fn Player.pause_by(edit self, minute: Minute) -> Text? {
  _ = @run_while(whole_minute, (screen, app, _) => {
    app.screen == :watching and app.week.today.now <= minute and not screen.contains("PAUSED")
  })

  if @now() <= minute and @screen().contains("PAUSED") { clock_time(@now()) } else { none }
}

pub fn Player.finish_day(edit self) {
  _ = @run_while(whole_minute, (_, app, _) => app.screen == :watching)
}

// Plays until the clock shows a minute, or the trip in Fern Gorge ends. It sends nothing.
pub fn Player.play_until(edit self, minute: Minute) {
  _ = @run_while(whole_minute, (_, app, _) => is_under_way_before(app, minute))
}

fn is_under_way_before(app: App, minute: Minute) -> Bool {
  app.week.today.now < minute and app.week.today.descents[0].trip.stage == :descending
}

// Plays the trip in Fern Gorge out, and returns when it ended and its points. It sends nothing.
pub fn Player.ending(edit self) -> (Text, Int) {
  @play_until(day_length)
  (clock_time(@now()), @fern_gorge().trip.points())
}

// Pressing keys

pub fn Player.press(edit self, keys: Str) {
  @session.send_keys(keys, uses_alt: false)
  _ = @frame()
}

pub fn Player.press_at(edit self, minute: Minute, keys: Str) {
  @play_until(minute)
  @press(keys)
}

// Plays as play_until does, but answers each call from Fern Gorge with CONTINUE at once.
pub fn Player.answer_calls_until(edit self, minute: Minute) {
  while is_under_way_before(@app, minute) {
    if @fern_gorge().needs_answer() { @press("1c") }
    @play_until(@now() + 1)
  }
}

pub fn Player.ending_if_answered(edit self) -> (Text, Int) {
  @answer_calls_until(day_length)
  @ending()
}

// Goes on by this many screens, by Enter, by p or by calling every group out.
pub fn Player.go_on(edit self, screens: Int) {
  for _ in 0..screens {
    if @app.screen == :watching {
      @press("1l2l3l")
      @finish_day()
    } else {
      @press(if @app.screen == :results { "p" } else { "\r" })
    }
  }
}
