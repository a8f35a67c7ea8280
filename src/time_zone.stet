// An officer sets the island's clock, which mustn't give any relay its day's capacity back.
import ./dispatch
import ./island { UtcOffset }
import ./served { stays_served }
import ./state { Carryover, State }
import ./terms { load }

// If this changes the date, each relay takes its count for the day along to the new one.
pub fn set_clock(edit state: State, offset: UtcOffset, now: Moment) {
  claim identical(state, State {
    ..old state,
    utc_offset_minutes: offset,
    carryovers: state.carryovers,
    reviews: state.reviews,
  })

  claim dispatch.only_makes_due(old state, state, now)
  claim every id: Text { stays_served(state, id, now) }

  // No count falls, and none is made up.
  claim every relay: Text {
    if state.relays.row(relay) is not none {
      load(state, relay, state.today(now)) == max(
        load(old state, relay, (old state).today(now)),
        state.workloads.count_in(:under((relay, state.today(now)))),
      )
    }
  }

  old_day = state.today(now)
  state.utc_offset_minutes = offset
  day = state.today(now)
  relays = state.relays.all().keys()
  for done, relay in relays {
    invariant every i in done..relays.size {
      state.carryovers.row(relays[i]) == (old state).carryovers.row(relays[i])
    }

    invariant every i in 0..done {
      load(state, relays[i], day) == max(
        load(old state, relays[i], old_day),
        state.workloads.count_in(:under((relays[i], day))),
      )
    }

    count = state.given_on(relay, old_day) - state.workloads.count_under((relay, day))
    if count > 0 {
      state.carryovers.put(relay, Carryover { day, count })
    } else {
      state.carryovers.remove(relay)
    }
  }

  dispatch.review_all_soon(edit state, now)
}
