// The lemma for `others_moves_cost_the_traveler_nothing`.
part of proved

proof fn nobody_gave_way(changes: [Change], trip: Trip) {
  require trip.is_valid(), has_sound_moves(trip), only_others_moved(changes, trip)
  require are_right_changes(changes, trip.approved.stops, trip.actual)
  claim every stop in trip.actual {
    every planned in trip.approved.stops {
      if stop.is_part_of(planned) {
        stop.moved_by is some(:employer | :third_party)
          or (stop.moved_by is none
            and planned.arrive <= stop.arrive
            and stop.leave <= planned.leave)
      }
    }
  } by {
    prove stop.resumes is none or changes.has(:resumed(stop))
    prove stop.resumes is not none
      or changes.has(:moved(Move { approved: planned, actual: stop }))
      or (stop.city == planned.city
        and stop.arrive == planned.arrive
        and stop.leave == planned.leave)
  }
}
