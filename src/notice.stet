// A notice, and what each relay has been asked to do with it.
import error
import ./island { SettlementIds }

pub type NoticeText = Text
  where not it.is_blank() and it.size <= 8_000, "must be 1 to 8000 bytes, not blank"

pub data Notice {
  text: NoticeText,
  audience: SettlementIds,
  deadline: Moment,
  is_urgent: Bool,
  is_withdrawn: Bool = false,
}

pub fn Notice.is_open(self, now: Moment) -> Bool { now < @deadline and not @is_withdrawn }

pub fn Notice.check_open(self, now: Moment) {
  if not @is_open(now) { fail error.conflict("the notice has closed", code: "closed") }
}

// The lower is the more pressing: urgent notices come first, and then the nearest deadlines.
pub type Rank = (Int, Moment)

pub fn rank(is_urgent: Bool, deadline: Moment) -> Rank {
  (if is_urgent { 0 } else { 1 }, deadline)
}

pub fn Notice.audience_list(self) -> List<Text> {
  claim every place in result {
    any id in @audience { id == place }
  }

  claim every place in @audience { result.has(place) }

  @audience.keys().map(place => place)
}

// How many different relays each settlement should get.
pub fn Notice.relays_needed(self) -> Size {
  if @is_urgent { 2 } else { 1 }
}

// When a relay that's asked now is replaced if it stays silent. It gets half of the time that's
// left, so that a replacement has time too. The floor keeps a notice from using up every relay's
// capacity in its last minutes.
pub fn Notice.answer_by(self, now: Moment) -> Moment {
  claim result <= @deadline
  claim if now < @deadline { now < result }

  longest = if @is_urgent { 1h } else { 6h }
  wait = max(10m, min((@deadline - now) / 2, longest))
  min(now + wait, @deadline)
}

pub type Reason = Text where it.size <= 500, "must be at most 500 bytes"

// A confirmation has each settlement that heard the notice, and the language that it heard it in.
// That's fixed when the relay confirms, so a later edit of a listing can't rewrite who was reached.
// Only an officer can undo one, by striking it out.
pub type Answer = pending | confirmed(Map<Text, Text>) | failed(Reason) | struck

pub fn Answer.has_reached(self, place: Str) -> Bool {
  self is :confirmed(heard) and heard.has(place)
}

pub fn Answer.heard(self) -> Map<Text, Text> {
  if self is :confirmed(heard) { heard } else { Map() }
}

// A notice that has been given to a relay.
pub data Assignment { answer_by: Moment, answer: Answer = :pending }
