// Tells quickly whether any relay could help a notice. After an edit of the island that's asked of
// every open notice in one change, so each relay is read just once, and the settlements that it can
// tell are kept as bits.
import bitset { BitSet }
import ./notice { Notice }
import ./state { State }
import ./terms { can_tell, cover_of, is_relied_on, is_served, is_working, needed, room_for }

data WorkingRelay { tellable: BitSet, has_urgent_room: Bool, has_routine_room: Bool }

// A settlement's bit is its position in `places`.
pub type Roster { places: Set<Text>, relays: Map<Text, WorkingRelay> }

// The roster has just the working relays, each with what it can tell and whether it has room.
pub spec fn Roster.is_true_of(self, state: State, now: Moment) -> Bool {
  (every id: Text { @relays.has(id) == is_working(state, id) })
    and every id, relay in @relays { relay.is_true_of(state, id, @places, now) }
}

spec fn WorkingRelay.is_true_of(
  self,
  state: State,
  id: Str,
  places: Set<Text>,
  now: Moment,
) -> Bool {
  @has_urgent_room == (room_for(state, id, true, now) > 0)
    and @has_routine_room == (room_for(state, id, false, now) > 0)
    and every place: Text {
      has_bit(places, @tellable, place) == can_tell(state, id, place)
    }
}

spec fn has_bit(places: Set<Text>, bits: BitSet, place: Str) -> Bool {
  places.position(place) is some(bit) and bits.has(bit)
}

pub fn Roster.of(state: State, now: Moment) -> Roster {
  claim result.is_true_of(state, now)

  ids = state.settlements.all().keys()
  prove every id: Text { ids.has(id) == (state.settlements.row(id) is not none) }
  (places, settlements) = (Set.of(ids), state.places(ids))
  working = state.approved_relays().filter(id => state.can_work(id))
  prove every id: Text { working.has(id) == is_working(state, id) }

  var relays = Map<Text, WorkingRelay>()
  for done, id in working {
    invariant every other: Text { relays.has(other) == working[..done].has(other) }
    invariant every other, relay in relays { relay.is_true_of(state, other, places, now) }

    tellable_ids = state.tellable_by(id, settlements)
    prove every place: Text { tellable_ids.has(place) == can_tell(state, id, place) }
    tellable = bits_of(places, tellable_ids.keys())
    prove every place: Text {
      has_bit(places, tellable, place) == can_tell(state, id, place)
    }

    relays.put(id, WorkingRelay {
      tellable,
      has_urgent_room: state.room_for(id, is_urgent: true, now) > 0,
      has_routine_room: state.room_for(id, is_urgent: false, now) > 0,
    })
  }

  Roster { places, relays }
}

// Whether no relay that's free to take the notice can tell any settlement where it's short.
pub fn Roster.is_served(self, state: State, id: Str, notice: Notice, now: Moment) -> Bool {
  proved require @is_true_of(state, now)
  proved require state.notices.row(id) is some(saved) and identical(saved, notice)
  proved require not notice.is_withdrawn

  claim result == is_served(state, id, now)

  short = @short_places(state, id, notice, now)
  not @relays.any((relay, found) => {
    has_room = if notice.is_urgent { found.has_urgent_room } else { found.has_routine_room }
    has_room and found.tellable.has_any(short) and not state.assignments.has((id, relay))
  })
}

fn Roster.short_places(self, state: State, id: Str, notice: Notice, now: Moment) -> BitSet {
  proved require @is_true_of(state, now)
  proved require state.notices.row(id)?.is_withdrawn != true

  claim every place in notice.audience {
    has_bit(@places, result, place) == (cover_of(state, id, place, now) < needed(notice))
  }

  claim every bit: Int {
    if result.has(bit) {
      any place in notice.audience { @places.position(place) == bit }
    }
  }

  counted = state.relays_given(id).map(relay => @counted_for(state, id, relay, now))
  var short = bits_of(@places, notice.audience_list())
  short.remove_all(covered(counted, twice: notice.is_urgent))
  short
}

// The settlements that the relay counts as cover for. This is the `settlements` of
// `report.progress`, as bits, without reading the relay again. Both are proved to follow
// `terms.is_relied_on`.
fn Roster.counted_for(self, state: State, id: Str, relay: Str, now: Moment) -> BitSet {
  proved require @is_true_of(state, now)
  proved require state.notices.row(id)?.is_withdrawn != true

  claim every place: Text {
    has_bit(@places, result, place) == is_relied_on(state, id, relay, place, now)
  }

  state.assignments.read((id, relay), given => match given.answer {
    :confirmed(heard) => bits_of(@places, heard.keys())
    :pending if now < given.answer_by => @relays.get(relay)?.tellable else BitSet.new()
    else => BitSet.new()
  }) else panic("the relay was given this notice")
}

// The bits that are in at least one of the sets, or in at least two.
fn covered(sets: [BitSet], twice: Bool) -> BitSet {
  claim every bit: Int {
    result.has(bit)
      == if twice {
        any i in 0..sets.size, j in 0..i { sets[i].has(bit) and sets[j].has(bit) }
      } else {
        any i in 0..sets.size { sets[i].has(bit) }
      }
  }

  var in_one = BitSet.new(), in_two = BitSet.new()
  for done, set in sets {
    invariant every bit: Int {
      in_one.has(bit) == any i in 0..done { sets[i].has(bit) }
    }

    // A bit is in two sets once it turns up in a later one than the first that had it.
    invariant every bit: Int {
      in_two.has(bit) == any i in 0..done, j in 0..i { sets[i].has(bit) and sets[j].has(bit) }
    }

    var again = copy set
    again.retain_all(in_one)
    in_two.add_all(again)
    in_one.add_all(set)
  }

  if twice { in_two } else { in_one }
}

fn bits_of(places: Set<Text>, ids: [Text]) -> BitSet {
  claim every place: Text { has_bit(places, result, place) == ids.has(place) }
  claim every bit: Int {
    if result.has(bit) {
      any place in ids { places.position(place) == bit }
    }
  }

  BitSet.of(ids.map(id => places.position(id) else panic("settlements are never removed")))
}
