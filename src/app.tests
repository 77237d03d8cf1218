import random { Rng }
import ./day { Descent }
import ./fixtures { at, started_game }
import ./hindsight
import ./island
import ./trip { Trip }
import ./warning { shows_warning }

fn App.trip(self) -> Trip { @week.today.descents[@selected].trip }

fn App.play_minute(edit self) {
  if @is_paused { @toggle_pause() }
  @tick()
}

// Chooses a group, and may send it a message.
fn App.fumble(edit self, edit rng: Rng) {
  @select(rng.below(3))
  if Message.all.get(rng.below(12)) is some(message) { @send(message) }
}

test "a day plays out the same with any messages that are sent and taken back at once" (seed: Int) {
  set_time_limit(120s)
  var app = started_game(seed), rng = random.new(seed)
  var plain = copy app, plain_rng = copy rng
  while app.screen == :watching {
    app.fumble(edit rng)
    plain.fumble(edit plain_rng)
    for message in Message.all {
      is_repeat = app.trip().outbox == message
      for _ in 0..=app.week.today.now % 3 { app.send(message) }
      if not is_repeat and app.notices[app.selected] is none { app.take_back() }
    }

    app.play_minute()
    plain.play_minute()
  }

  expect app.week == plain.week
}

// Returns the chosen trip as it would stand if nothing had been heard since it came to its cell.
fn App.trip_if_untold(self) -> Trip {
  descent = @week.today.descents[@selected]
  arrival = descent.steps.find_where(step => step.after.cell == descent.trip.cell)
    else panic("no contact point is at the top")
  var trip = descent.steps[arrival].after.without_message()
  for now in setting_off + arrival + 2..=@week.today.now {
    trip.advance(descent.canyon, descent.river, now)
  }

  trip
}

test "u leaves each group where messages alone could have had it" (seed: Int) {
  set_time_limit(120s)
  var app = started_game(seed), rng = random.new(seed)
  while app.screen == :watching {
    app.fumble(edit rng)
    if rng.below(3) == 0 {
      before = app.trip().without_message()
      others = app.week.today.descents.map(descent => descent.trip)
      app.take_back()
      expect app.trip().without_message() == before or app.trip() == app.trip_if_untold()
      for lane, descent in app.week.today.descents {
        expect lane == app.selected or descent.trip == others[lane]
        expect descent.trip.may_be_sent(descent.trip.outbox else :go_on, descent.canyon)
      }
    }

    app.play_minute()
  }

  expect app.week.today.points() <= hindsight.best_possible(app.week.today)
}

test "u is too late for any heard message, unless it ended a wait just there" (seed: Int) {
  set_time_limit(120s)
  var app = started_game(seed), rng = random.new(seed)

  // How each trip stood as its latest message was heard.
  var hearings: [Trip?; 3] = [none; 3]
  while app.screen == :watching {
    app.fumble(edit rng)
    Descent { trip, canyon, .. } = app.week.today.descents[app.selected]
    may_press = trip.stage == :descending and trip.outbox is none and rng.below(2) == 0
    if may_press and hearings[app.selected].take() is some(then) and then.outbox is some(message) {
      ended_wait = then.is_waiting_for_word(canyon) and then.cell == trip.cell
      is_at_r = not canyon.high_ground().has(trip.cell)
      app.take_back()
      if ended_wait and (message == :go_on or (message == :hold and is_at_r)) {
        expect app.notices[app.selected] == :taken_back(message)
        expect app.trip() == app.trip_if_untold()
      } else {
        expect app.notices[app.selected] == :too_late and app.trip() == trip
      }
    }

    for lane, descent in app.week.today.descents {
      if descent.trip.is_in_contact(descent.canyon) and descent.trip.outbox is not none {
        hearings[lane] = descent.trip
      }
    }

    app.play_minute()
  }
}

// Returns whether the group is about to hear a message that the guide warns against.
fn is_at_risk(descent: Descent, now: Minute) -> Bool {
  Descent { trip, canyon, river, .. } = descent
  is_at_h = canyon.high_ground().has(trip.cell)
  trip.is_in_contact(canyon)
    and shows_warning(river, trip.cell, now)
    and (trip.outbox, is_at_h, trip.orders) is (some(:go_on), _, _)
      | (some(:hold), false, _)
      | (some(:leave), true, :hold)
}

test "the game pauses just for careless messages sent ahead, even if u brings one back" (
  seed: Int,
) {
  set_time_limit(120s)
  morning = started_game(seed)
  var rng = random.new(seed)
  for _ in 0..8 {
    var app = copy morning
    while app.screen == :watching {
      var is_due = false
      for lane in 0..3 {
        app.select(lane)
        if is_at_risk(app.week.today.descents[lane], app.week.today.now) { is_due = true }
        if app.trip().is_in_contact(island.canyons[lane]) {
          if rng.below(2) == 0 { app.take_back() }
        } else if Message.all.get(rng.below(6)) is some(message) {
          app.send(message)
        }

        if is_at_risk(app.week.today.descents[lane], app.week.today.now) { is_due = true }
      }

      expect app.is_paused == is_due
      app.play_minute()
    }
  }
}
