// One group's way down its canyon, and the messages that reach it.
part trip_checks

import ./island { Canyon, Cell, canyon_length }
import ./river { River }
import ./slope { Minute }

// A group stops this long at a contact point, unless it hears from the base.
pub const radio_wait = 8

// A group is lifted out once its holds total this many minutes.
pub const hold_limit = 90

pub const completion_points = 100
pub const stranding_penalty = 200
pub const lifting_penalty = 50

// A completed trip earns this after the longest hold, and it's still more than any exit earns.
pub const least_completion_points = completion_points - (hold_limit - 1) / 2

pub const slowest_pace = 5

// The minutes that a group takes over each cell.
pub type Pace = Int where 3 <= it <= slowest_pace

pub table Message | word: Str {
  go_on           | "CONTINUE"
  leave           | "LEAVE"
  hold            | "HOLD"
}

// A trip is `descending` for as long as it's under way, even while its group holds.
pub type Stage = descending | completed | climbed_out | lifted_out | stranded

pub type Trip {
  pub readonly pace: Pace,
  pub readonly stage: Stage = :descending,
  pub readonly cell: Cell = 0,
  pub readonly minutes_in_cell: Size = 0,
  // The message that the base is sending, until the group hears it.
  pub readonly outbox: Message? = none,
  // The last message that the group heard.
  pub readonly orders: Message = :go_on,
  // Whether it heard that message in this cell.
  pub readonly has_heard: Bool = false,
  // The total of all its holds.
  pub readonly minutes_held: Size = 0,
}
  claim @minutes_held <= 90 and (@stage == :lifted_out) == (@minutes_held == 90)
  claim (@stage == :completed) == (@cell == canyon_length)
  claim @minutes_in_cell < @pace + 8

pub fn Trip.new(pace: Pace) -> Trip {
  // A group starts at the top, and has been told nothing that the player didn't say.
  claim result.pace == pace and result.stage == :descending
  claim result.cell == 0 and result.minutes_in_cell == 0
  claim result.orders == :go_on and result.outbox is none and not result.has_heard
  claim result.minutes_held == 0

  Trip { pace }
}

// Sending changes nothing in the canyon, and nothing is sent to a group whose trip has ended.
pub spec fn Trip.after_sending(self, message: Message) -> Trip {
  if @stage == :descending { Trip { ..self, outbox: message } } else { self }
}

// Replaces any message that hasn't been heard yet.
pub fn Trip.send(edit self, message: Message) {
  claim self == (old self).after_sending(message)

  if @stage == :descending { @outbox = message }
}

// Puts another message, or none, in place of the one that's waiting at the base.
pub fn Trip.set_outbox(edit self, message: Message?) { @outbox = message }

// Returns the trip as it would be if the message that's on its way had never been sent.
pub fn Trip.without_message(self) -> Trip { Trip { ..self, outbox: none } }

// Returns the trip of a group that's going on, and has heard nothing in this cell.
pub fn Trip.unanswered(self) -> Trip {
  Trip { ..self, outbox: none, orders: :go_on, has_heard: false }
}

// Returns whether this trip stands just as `other` does, except that it may have held for less.
pub fn Trip.covers(self, other: Trip) -> Bool {
  @minutes_held <= other.minutes_held
    and (@pace, @stage, @cell, @minutes_in_cell)
      == (other.pace, other.stage, other.cell, other.minutes_in_cell)
    and (@outbox, @orders, @has_heard) == (other.outbox, other.orders, other.has_heard)
}

pub fn Trip.is_in_contact(self, canyon: Canyon) -> Bool {
  @stage == :descending and canyon.contact_points.has(@cell)
}

pub fn Trip.is_holding(self, canyon: Canyon) -> Bool {
  @stage == :descending and @orders == :hold and canyon.high_ground().has(@cell)
}

// Returns the high ground that the group is at or will come to next, or none if it's past the last.
pub fn Trip.next_high_ground(self, canyon: Canyon) -> Cell? {
  canyon.high_ground().first_where(cell => cell >= @cell)
}

// HOLD isn't sent to a group that's past its last high ground.
pub fn Trip.may_be_sent(self, message: Message, canyon: Canyon) -> Bool {
  claim result == (message != :hold or any cell in canyon.high_ground() { cell >= @cell })

  message != :hold or @next_high_ground(canyon) is not none
}

// Returns whether a message that's sent now would be heard, if no flood came first.
pub fn Trip.can_be_reached(self, canyon: Canyon) -> Bool {
  @stage == :descending and canyon.contact_points.any(point => {
    climbs_out_first = @orders == :leave and canyon.exits.any(exit => @cell < exit <= point)
    point >= @cell and not climbs_out_first
  })
}

// A group that's under orders to leave or hold is still in contact, but doesn't wait or call.
pub fn Trip.is_waiting_for_word(self, canyon: Canyon) -> Bool {
  @is_in_contact(canyon) and not @has_heard and @orders == :go_on
}

// Returns the minutes until a group that isn't holding leaves its cell, if it hears nothing more.
pub fn Trip.minutes_left_in_cell(self, canyon: Canyon) -> Int {
  stay = if @is_waiting_for_word(canyon) { @pace + radio_wait } else { @pace }
  max(stay - @minutes_in_cell, 1)
}

// Returns the minutes until the group is at a cell ahead, if it doesn't stop on the way.
pub fn Trip.minutes_to(self, cell: Cell, canyon: Canyon) -> Int {
  @minutes_left_in_cell(canyon) + (cell - @cell - 1) * @pace
}

// Returns the minutes until the group climbs out, or none if it isn't making for an exit.
pub fn Trip.minutes_to_exit(self, canyon: Canyon) -> Int? {
  claim (result is not none)
    == (@stage == :descending and @orders == :leave and any exit in canyon.exits { exit > @cell })

  if @stage != :descending or @orders != :leave { return none }
  @minutes_to(try canyon.exits.first_where(exit => exit > @cell), canyon)
}

// Returns the minutes until the group is on high ground, or none if it isn't making for any.
pub fn Trip.minutes_to_high_ground(self, canyon: Canyon) -> Int? {
  spec is_on_its_way = @stage == :descending and @orders == :hold and not @is_holding(canyon)
  claim (result is not none)
    == (is_on_its_way and any cell in canyon.high_ground() { cell > @cell })

  if @stage != :descending or @orders != :hold or @is_holding(canyon) { return none }
  @minutes_to(try @next_high_ground(canyon), canyon)
}

// Returns the minutes that the trip would still take if the group waited in every cell, and held
// for as long as it may.
pub spec fn Trip.most_minutes_left(self) -> Int {
  claim result >= 0 and (result == 0) == (@stage != :descending)

  if @stage != :descending { return 0 }
  (canyon_length - @cell) * (@pace + 8) - @minutes_in_cell + 90 - @minutes_held
}

// Returns the trip after the minute that ends at `now`, if `message` is what the base is sending.
// Its outbox is left empty, since claims about all the ways to play choose a message each minute.
pub spec fn Trip.after_minute(
  self,
  message: Message?,
  canyon: Canyon,
  river: River,
  now: Int,
) -> Trip {
  // No messages can keep a group in its canyon forever.
  claim if @stage == :descending { result.most_minutes_left() < @most_minutes_left() }

  claim result.outbox is none

  if @stage != :descending { return Trip { ..self, outbox: none } }

  heard: Message? = if canyon.contact_points.has(@cell) { message } else { none }
  orders = heard else @orders
  has_heard = @has_heard or heard is not none
  if orders == :hold and canyon.high_ground().has(@cell) {
    minutes_held = @minutes_held + 1
    stage: Stage = if minutes_held == 90 { :lifted_out } else { :descending }
    return Trip { ..self, stage, outbox: none, orders, has_heard, minutes_held }
  }

  waits = canyon.contact_points.has(@cell) and not has_heard and orders == :go_on
  moves = @minutes_in_cell + 1 >= if waits { @pace + 8 } else { @pace }
  cell = if moves { @cell + 1 } else { @cell }
  stage: Stage = if cell == canyon_length {
    :completed
  } else if orders == :leave and canyon.exits.has(cell) {
    :climbed_out
  } else if river.has_flood(cell, now)
      and not (orders == :hold and canyon.high_ground().has(cell)) {
    :stranded
  } else {
    :descending
  }

  minutes_in_cell = if moves { 0 } else { @minutes_in_cell + 1 }
  Trip {
    ..self,
    stage,
    cell,
    minutes_in_cell,
    outbox: none,
    orders,
    has_heard: has_heard and not moves,
  }
}

// Plays the minute that ends at `now`. These claims say all that it does. What follows from them
// is in trip_checks.stet.
pub fn Trip.advance(edit self, canyon: Canyon, river: River, now: Minute) {
  claim @without_message() == (old self).after_minute(old @outbox, canyon, river, now)
  claim if old @stage != :descending { self == old self }

  // A message is heard at a contact point, and waits everywhere else.
  claim if old @stage == :descending and canyon.contact_points.has(old @cell) {
    @orders == (old @outbox else old @orders) and @outbox is none
  } else {
    @orders == old @orders and @outbox == old @outbox
  }

  if @stage != :descending { return }

  if @is_in_contact(canyon) and @outbox.take() is some(message) {
    @orders = message
    @has_heard = true
  }

  if @is_holding(canyon) {
    @minutes_held += 1
  } else if @minutes_left_in_cell(canyon) > 1 {
    @minutes_in_cell += 1
  } else {
    @cell += 1
    @minutes_in_cell = 0
    @has_heard = false
  }

  if @cell == canyon_length {
    @stage = :completed
  } else if @orders == :leave and canyon.exits.has(@cell) {
    @stage = :climbed_out
  } else if @minutes_held == hold_limit {
    @stage = :lifted_out
  } else if river.is_flooded(@cell, now) and not @is_holding(canyon) {
    @stage = :stranded
  }
}

// A trip that's cut short earns a point for each cell.
pub fn exit_points(exit: Cell) -> Int { exit }

// Returns what the trip earns if it's completed with no more holding.
pub fn Trip.points_at_finish(self) -> Int { completion_points - @minutes_held / 2 }

pub fn Trip.points(self) -> Int {
  claim match @stage {
    :descending => result == 0
    :completed => result == 100 - @minutes_held / 2 and result >= 56
    :climbed_out => 0 <= result < 36
    :lifted_out => result == -50
    :stranded => result == -200
  }

  match @stage {
    :descending => 0
    :completed => @points_at_finish()
    :climbed_out => exit_points(@cell)
    :lifted_out => -lifting_penalty
    :stranded => -stranding_penalty
  }
}
