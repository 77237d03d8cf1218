// The state of the interface, and what the player can do to it.
import ./care
import ./day { Descent, Lane }
import ./debrief { Debrief }
import ./slope { Minute }
import ./trip { Message }
import ./warning { careless_message }
import ./weather { setting_off }
import ./week { Week }

pub type Screen = title | morning | watching | evening | results

// What a group's title line says about the last key that was meant for it, or about a pause.
pub type Notice =
  | no_high_ground
  | taken_back(Message)
  | nothing_to_take_back
  | too_late
  | still_send(Message)

// What u needs to know about a message.
pub data Sent {
  message: Message,
  // The one that was waiting at the base until then.
  replaced: Message?,
  // Whether the group was out of contact when it was sent.
  was_sent_ahead: Bool,
}

pub type App {
  pub readonly week: Week,
  pub readonly screen: Screen = :title,
  // The guide covers the screen, and stops the clock.
  pub readonly is_reading_guide: Bool = false,
  pub readonly is_asked_to_quit: Bool = false,
  pub readonly selected: Lane = 0,
  pub readonly notices: [Notice?; 3] = [none; 3],
  // Today's latest message to each group, until u is pressed for it.
  pub readonly latest: [Sent?; 3] = [none; 3],
  pub readonly is_paused: Bool = false,
  pub readonly is_fast: Bool = false,
  // The minute that the evening's replay is showing.
  pub readonly replayed: Minute = 0,
  // One for each day that's over, from Monday on.
  pub readonly debriefs: List<Debrief> = [],
}
  // The evening gives away the real water, so it comes just when the last trip has ended.
  claim (@screen is :evening | :results) == @week.today.is_over()
  claim if @screen == :results { @week.weekday == :friday }

  // The replay shows a minute that has been played.
  claim if @screen == :evening { setting_off < @replayed <= @week.today.now }

  // A debrief is worked out once, as its day ends, and is never out of date.
  claim @debriefs.size == @week.past.size + if @week.today.is_over() { 1 } else { 0 }
  claim every index, day in @week.past { @debriefs[index] == Debrief.of(day) }
  claim if @week.today.is_over() { @debriefs[@week.past.size] == Debrief.of(@week.today) }

  // Only these five touch the week, or go to another screen.
  claim every method except [proceed, play_again, send, take_back, tick] {
    @week == old @week and @screen == old @screen
  }

  // A week keeps its seed, and its results stay on show, until the player asks for another.
  claim every method except [play_again] {
    @week.seed == old @week.seed
      and (old @screen != :results or (@screen == :results and @week == old @week))
  }

  // Once a group's messages have been heard, none is waiting until the player sends another.
  claim every method except [send] {
    every lane in 0..3 {
      if (old @week).today.descents[lane].trip.outbox is none {
        @week.today.descents[lane].trip.outbox is none
      }
    }
  }

pub fn App.new(seed: Int) -> App { App { week: Week.new(seed) } }

// Goes on from a screen that's only there to be read.
pub fn App.proceed(edit self) {
  claim @week.score() == (old @week).score()
  claim if old @screen != :evening { @week == old @week }

  // It leads on by one screen and at most one day, but can't skip a day that's being watched.
  claim match old @screen {
    :title => @screen == :morning and @is_reading_guide
    :morning | :watching => @screen == :watching
    :evening if (old @week).weekday == :friday => @screen == :results and @week == old @week
    :evening => @screen == :morning and @week.past == (old @week).past + [(old @week).today]
    :results => @screen == :results
  }

  match @screen {
    :title => (@screen, @is_reading_guide) = (:morning, true)
    :morning => (@screen, @notices, @latest) = (:watching, [none; 3], [none; 3])
    :watching | :results => {}
    :evening => @screen = if @week.start_next_day() { :morning } else { :results }
  }
}

pub fn App.play_again(edit self) {
  // A week and its score are kept until its results have been shown.
  proved require @screen == :results
  claim @screen == :morning and @week.weekday == :monday and @week.score() == 0

  self = App { week: Week.new(@week.seed +% 1), screen: :morning }
}

// Returns whether quitting would lose a week, which has begun and whose results haven't been shown.
pub fn App.is_week_at_stake(self) -> Bool {
  match @screen {
    :title | :results => false
    :morning => @week.weekday != :monday
    :watching | :evening => true
  }
}

pub fn App.select(edit self, lane: Lane) { @selected = lane }

// Goes around from the last canyon to the first, and back.
pub fn App.move_selection(edit self, step: Int) { @selected = (@selected + step).floor_mod(3) }

// Says that the canyons are being watched, with nothing over them.
pub spec fn App.shows_gauges(self) -> Bool {
  @screen == :watching and not @is_reading_guide and not @is_asked_to_quit
}

pub fn App.send(edit self, message: Message) {
  proved require @shows_gauges()
  claim @week.today.is_after_sending(old @week.today, @selected, message)
  claim self == App { ..old self, week: @week, notices: @notices, latest: @latest }
  claim @week.score() == (old @week).score()

  // u is for the last key that changed what's waiting, and for no other.
  spec chosen = (old @week).today.descents[old @selected]
  claim if @week.today.descents[@selected].trip == chosen.trip {
    @latest == old @latest
  } else {
    @latest[@selected] == Sent {
      message,
      replaced: chosen.trip.outbox,
      was_sent_ahead: not chosen.trip.is_in_contact(chosen.canyon),
    }
  }

  Descent { trip, canyon, .. } = @week.today.descents[@selected]
  if not trip.may_be_sent(message, canyon) {
    @notices[@selected] = :no_high_ground
    return
  }

  @notices[@selected] = none
  is_repeat = trip.outbox == message
  if is_repeat or trip.stage != :descending { return }

  was_sent_ahead = not trip.is_in_contact(canyon)
  @latest[@selected] = Sent { message, replaced: trip.outbox, was_sent_ahead }
  @week.send(@selected, message)
}

pub fn App.take_back(edit self) {
  proved require @shows_gauges()
  claim @week.today.is_after_taking_back(old @week.today, @selected)
  claim self
    == App { ..old self, week: @week, notices: @notices, latest: @latest, is_paused: @is_paused }
  claim @week.score() == (old @week).score()

  // It touches no other group.
  claim every other in 0..3 {
    if other != @selected {
      @week.today.descents[other] == (old @week).today.descents[other]
        and @notices[other] == (old @notices)[other]
        and @latest[other] == (old @latest)[other]
    }
  }

  // It goes back one step, and only during a trip.
  spec has_ended = (old @week).today.descents[old @selected].trip.stage != :descending
  claim if has_ended { self == old self } else { @latest[@selected] is none }
  claim if (old @latest)[@selected] is none { @week == old @week }

  // It stops the clock just if it puts a careless message in place of a careful one that was sent
  // ahead.
  spec chosen = (old @week).today.descents[old @selected]
  spec was_sent_ahead = (old @latest)[old @selected] is some(last) and last.was_sent_ahead
  spec was_careful = not care.has_careless_message(chosen, (old @week).today.now)
  claim @is_paused
    == (old @is_paused
      or (was_sent_ahead
        and was_careful
        and care.has_careless_message(@week.today.descents[@selected], @week.today.now)))

  descent = @week.today.descents[@selected]
  if descent.trip.stage != :descending { return }
  sent = @latest[@selected].take() else {
    @notices[@selected] = :nothing_to_take_back
    return
  }

  has_been_asked = careless_message(descent, @week.today.now) is not none
  is_taken_back = @week.take_back(@selected, sent.replaced)
  @notices[@selected] = if is_taken_back { :taken_back(sent.message) } else { :too_late }

  // As a group arrives, the tick checks only the message that's waiting, so the one that u brings
  // back is checked here. There's no need if the message that was taken back was sent after the
  // group arrived, or was itself careless: either way, any pause for this arrival has been made.
  if sent.was_sent_ahead and not has_been_asked { @pause_if_careless(@selected) }
}

fn App.pause_if_careless(edit self, lane: Lane) {
  message = careless_message(@week.today.descents[lane], @week.today.now) else return
  @is_paused = true
  @notices[lane] = :still_send(message)
}

// A message that's taken back before the clock ticks leaves no trace in the week, and nor does a
// key that sends none. This is only here to be proved.
pub fn is_undone(take app: App, message: Message) -> Bool {
  proved require app.shows_gauges()
  claim result

  week = app.week
  descent = week.today.descents[app.selected]
  app.send(message)
  is_sent = descent.trip.may_be_sent(message, descent.canyon) and descent.trip.outbox != message
  if is_sent { app.take_back() }
  app.week == week
}

pub fn App.toggle_guide(edit self) { @is_reading_guide = not @is_reading_guide }
pub fn App.toggle_quit_question(edit self) { @is_asked_to_quit = not @is_asked_to_quit }
pub fn App.toggle_fast(edit self) { @is_fast = not @is_fast }

pub fn App.toggle_pause(edit self) {
  @is_paused = not @is_paused
  for edit notice in @notices {
    if notice is some(:still_send(_)) { notice = none }
  }
}

// Returns how long a minute on the island takes. The clock slows while there's a call to answer.
pub fn App.minute_length(self) -> Duration {
  if @week.today.descents.any(descent => descent.needs_answer()) { return 900ms }
  if @is_fast { 100ms } else { 400ms }
}

pub fn App.tick(edit self) {
  proved require @shows_gauges() and not @is_paused
  claim @week.today.is_minute_after(old @week.today)
  claim @week.score() == (old @week).score() + @week.today.points_since(old @week.today)
  claim self == App {
    ..old self,
    week: @week,
    screen: @screen,
    replayed: @replayed,
    debriefs: @debriefs,
    is_paused: @is_paused,
    notices: @notices,
  }

  claim @screen == if @week.today.is_over() { :evening } else { old @screen }

  // It stops the clock just if the next minute would have a group hear a careless message.
  claim @is_paused == any lane in 0..3 {
    care.has_careless_message(@week.today.descents[lane], @week.today.now)
  }

  // It asks about each such message, and leaves the other notices alone.
  claim every lane, descent in @week.today.descents {
    if care.has_careless_message(descent, @week.today.now) {
      @notices[lane] is some(:still_send(message)) and descent.trip.outbox == message
    } else {
      @notices[lane] == (old @notices)[lane]
    }
  }

  @week.advance()
  if @week.today.is_over() {
    @screen = :evening
    @replayed = @week.today.now
    @debriefs.push(Debrief.of(@week.today))
  }

  for lane in 0..3 { @pause_if_careless(lane) }
}

// Winds the replay back or forward, stopping at the ends of the day.
pub fn App.wind_replay(edit self, minutes: Int) {
  @replayed = (@replayed + minutes).clamp(setting_off + 1, @week.today.now)
}
