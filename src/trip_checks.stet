// The rules of a trip that follow from Trip.after_minute, and so hold for Trip.advance too. No
// other proof needs them. They're kept as a check, since a slip could be made in both of those
// alike.
part of trip

import ./gauges

pub proof fn contact_is_foreseen(before: Trip, canyon: Canyon, river: River, now: Minute) {
  spec after = before.after_minute(before.outbox, canyon, river, now)

  // A group that can't be reached is never in contact again.
  claim if not before.can_be_reached(canyon) {
    not before.is_in_contact(canyon) and not after.can_be_reached(canyon)
  }

  // One that can stays so until it's in contact, or a flood catches it.
  spec was_out_already = before.orders == :leave and canyon.exits.has(before.cell)
  claim if before.can_be_reached(canyon)
      and not was_out_already
      and canyon.has_no_contact_at_mouth() {
    before.is_in_contact(canyon) or after.can_be_reached(canyon) or after.stage == :stranded
  }
}

// Says that the group spends the coming minute on high ground, with HOLD as its last word.
spec fn will_hold(trip: Trip, canyon: Canyon) -> Bool {
  trip.stage == :descending
    and canyon.high_ground().has(trip.cell)
    and (trip.outbox else trip.orders) == :hold
}

pub proof fn holding_group_stays_up(before: Trip, canyon: Canyon, river: River, now: Minute) {
  spec after = before.after_minute(before.outbox, canyon, river, now)

  // It stays put until it's lifted out. No other minute counts as held.
  claim after.minutes_held == before.minutes_held + if will_hold(before, canyon) { 1 } else { 0 }
  claim if will_hold(before, canyon) {
    after.cell == before.cell
      and after.minutes_in_cell == before.minutes_in_cell
      and after.stage is :descending | :lifted_out
  }

  // Whatever the water does, it stays up unless the base tells it to come down.
  claim if before.is_holding(canyon) {
    (after.is_holding(canyon) or after.stage == :lifted_out)
      == (before.outbox is none or before.outbox == :hold)
  }
}

pub proof fn group_keeps_its_pace(before: Trip, canyon: Canyon, river: River, now: Minute) {
  spec after = before.after_minute(before.outbox, canyon, river, now)

  // It can't skip a contact point or an exit.
  claim after.cell == before.cell or after.cell == before.cell + 1

  // Unless it holds, it crosses each cell at its own pace. It stays up to 8 minutes longer only at
  // a contact point where it has heard nothing, and not if it's making for an exit or high ground.
  spec is_at_contact = canyon.contact_points.has(before.cell)
  spec is_answered = before.has_heard or (is_at_contact and before.outbox is not none)
  spec waits = is_at_contact and not is_answered and before.orders == :go_on
  spec stay = if waits { before.pace + 8 } else { before.pace }
  claim after.pace == before.pace
  claim if before.stage == :descending and not will_hold(before, canyon) {
    if before.minutes_in_cell + 1 < stay {
      after.cell == before.cell
        and after.minutes_in_cell == before.minutes_in_cell + 1
        and after.has_heard == is_answered
    } else {
      after.cell == before.cell + 1 and after.minutes_in_cell == 0 and not after.has_heard
    }
  }
}

pub proof fn exit_or_flood_ends_trip(before: Trip, canyon: Canyon, river: River, now: Minute) {
  require before.stage == :descending

  spec after = before.after_minute(before.outbox, canyon, river, now)

  claim if after.stage != :completed {
    (after.stage == :climbed_out) == (after.orders == :leave and canyon.exits.has(after.cell))
  }

  claim if after.stage is :descending | :stranded {
    (after.stage == :stranded)
      == (river.is_flooded(after.cell, now) and not after.is_holding(canyon))
  }

  // No group is caught by water that the base had no way to see.
  claim if after.stage == :stranded { gauges.showed_flood(river, after.cell, now) }
}

pub proof fn countdowns_are_exact(before: Trip, canyon: Canyon, river: River, now: Minute) {
  spec after = before.after_minute(before.outbox, canyon, river, now)

  // The countdown to an exit loses a minute each minute, and the group climbs out as it runs out.
  // Only another message or a flood can stop that. If it was at an exit, it was out already.
  spec is_between_exits = canyon.has_exits_in_order() and not canyon.exits.has(before.cell)
  claim if is_between_exits and after.orders == :leave and after.stage != :stranded {
    match before.minutes_to_exit(canyon) {
      none => true
      some(1) => after.stage == :climbed_out
      some(minutes) => after.stage == :descending and after.minutes_to_exit(canyon) == minutes - 1
    }
  }

  // The countdown to high ground is as exact, and the group is safe as it runs out.
  claim if canyon.has_high_ground_in_order() and after.orders == :hold {
    match before.minutes_to_high_ground(canyon) {
      none => true
      some(1) => after.is_holding(canyon)
      some(minutes) =>
        after.stage == :stranded or after.minutes_to_high_ground(canyon) == minutes - 1
    }
  }
}
