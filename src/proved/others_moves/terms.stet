// The term of `others_moves_cost_the_traveler_nothing`.
part of proved

// Whether each stop that's listed as moved or resumed says `employer` or `third_party`. A resumed
// one that names nobody didn't move if it's within its visit's approved dates.
spec fn only_others_moved(changes: [Change], trip: Trip) -> Bool {
  every change in changes {
    match change {
      :moved(move) => move.actual.moved_by is some(:employer | :third_party)
      :resumed(stop) => stop.moved_by is some(:employer | :third_party)
        or (stop.moved_by is none and every planned in trip.approved.stops {
          if stop.resumes == planned.id {
            planned.arrive <= stop.arrive and stop.leave <= planned.leave
          }
        })
      :added(_) | :dropped(_) | :personal(_) => true
    }
  }
}
