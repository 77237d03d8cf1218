// What a lane says in words about its group.
import extra/tui { Style }
import ./app { Notice }
import ./day { Descent }
import ./island { canyon_length }
import ./page { contact_style, exit_style, faint }
import ./trip { hold_limit }

pub fn of_notice(notice: Notice) -> Text {
  match notice {
    :no_high_ground => "No high ground ahead"
    :taken_back(message) => "{message.word} taken back"
    :nothing_to_take_back => "Nothing to take back"
    :too_late => "Too late to take back"
    :still_send(message) => "Still send {message.word}?"
  }
}

// Says what the group is doing, or how its trip ended.
pub fn of_group(descent: Descent) -> (Text, Style) {
  trip = descent.trip
  match trip.stage {
    :completed => ("Trip completed. +{trip.points()}", exit_style)
    :climbed_out => ("Climbed out safely. +{trip.points()}", Style { color: :green })
    :lifted_out => ("Lifted out. {trip.points()}", Style { color: :yellow, bold: true })
    :stranded => ("STRANDED on a ledge. {trip.points()}", Style { color: :red, bold: true })
    :descending if trip.minutes_to_exit(descent.canyon) is some(minutes) =>
      ("Making for the exit, {minutes} min away", Style {})
    :descending if trip.minutes_to_high_ground(descent.canyon) is some(minutes) =>
      ("Making for high ground, {minutes} min away", Style {})
    :descending if trip.is_holding(descent.canyon) =>
      ("Holding on high ground, {hold_limit - trip.minutes_held} min left", contact_style)
    :descending if trip.is_waiting_for_word(descent.canyon) => {
      minutes = trip.minutes_left_in_cell(descent.canyon)
      (" ON THE RADIO, going on in {minutes} min ", Style { ..contact_style, reverse: true })
    }
    :descending if trip.is_in_contact(descent.canyon) =>
      ("On the radio, about to move", contact_style)
    :descending => (whats_next(descent), Style {})
  }
}

fn whats_next(descent: Descent) -> Text {
  canyon = descent.canyon
  trip = descent.trip
  match canyon.contact_points.first_where(point => point > trip.cell) {
    some(point) => "Out of contact, next radio in {trip.minutes_to(point, canyon)} min"
    none => "No more contact, {trip.minutes_to(canyon_length, canyon)} min to the finish"
  }
}

// Says what has become of the base's last message.
pub fn of_message(descent: Descent) -> (Text, Style) {
  trip = descent.trip
  if trip.stage != :descending { return ("", faint) }
  can_arrive = trip.can_be_reached(descent.canyon)
  heard = ("{trip.orders.word} heard", Style { color: :green })
  match trip.outbox {
    some(message) if can_arrive => ("{message.word} sent, not heard yet", Style { color: :yellow })
    some(:leave) if trip.orders == :leave => heard
    some(message) => ("{message.word} can't reach them", Style { color: :red })
    none if trip.has_heard or trip.orders != :go_on => heard
    none => ("", faint)
  }
}
