// A relay reads the notices that it has been given, and answers them.
import json { Json }
import server/http { Request, Response, SignedIn }
import server/store
import server/verbs { Verbs }
import /src/answers
import /src/island { Language, Languages }
import /src/memory
import /src/notice { Assignment, Reason, rank }
import /src/report { Stage }
import /src/state { State, database }
import ./paging { Paging }

pub fn add_routes(edit router: http.Router<Text>) {
  router.read("GET /inbox", list)
  router.write("POST /inbox/:id/confirm", confirm)
  router.write("POST /inbox/:id/fail", report_failure)
}

// A settlement that the relay could still tell, in any of these languages.
data Stop { settlement: Text, languages: List<Language> }

data Item is Json {
  id: Text,
  text: Text,
  is_urgent: Bool,
  is_withdrawn: Bool,
  deadline: Moment,
  answer_by: Moment,
  stage: Stage,
  to_tell: List<Stop>,
  told: Map<Text, Text>,
}

// Returns none if the relay wasn't given this notice.
fn find_item(state: State, id: Str, relay: Str, now: Moment) -> Item? {
  assignment = try state.assignments.get((id, relay))
  (notice, found) = (state.notice(id), state.relay(relay))
  places = state.places(notice.audience_list())
  (tellable, told) = (found.tellable(places), assignment.answer.heard())
  is_called_off = notice.is_withdrawn or assignment.answer is :struck
  to_tell = places
    .filter(place => not is_called_off and tellable.has(place.id) and not told.has(place.id))
    .map(place => Stop {
      settlement: place.id,
      languages: place.languages.filter(language => found.speaks(language)),
    })

  Item {
    id,
    text: notice.text,
    is_urgent: notice.is_urgent,
    is_withdrawn: notice.is_withdrawn,
    deadline: notice.deadline,
    answer_by: assignment.answer_by,
    stage: report.progress(state, id, relay, places, now).stage,
    to_tell,
    told,
  }
}

// Whatever another relay is given or answers, this relay's view of any notice stays the same.
pub fn hides_other_relays(
  edit state: State,
  relay: Str,
  id: Str,
  other: (Text, Text),
  given: Assignment,
  now: Moment,
) -> ProofOnly<Bool> fails nothing {
  claim result

  if other.1 == relay { return proof_only(true) }
  before = find_item(state, id, relay, now)
  state.assignments.put(other, given)
  after = find_item(state, id, relay, now)
  proof_only(identical(before, after))
}

data InboxPage is Json { notices: List<Item>, next: Text? }

// The ids of the relay's open and withdrawn notices whose deadlines are still to come, with the
// most pressing first. They're gathered in a table, so that it can page them as one list.
fn gather(state: State, relay: Str, now: Moment) -> store.Table<(Int, Moment, Text), Text> {
  open = state.reviews.all().map(row => (row.key(), row.value().is_urgent, row.value().deadline))
  withdrawn = state.notices
    .all_by(it => it.withdrawn)
    .after(now)
    .map(row => (row.key(), row.value().is_urgent, row.value().deadline))

  var ids = store.Table<(Int, Moment, Text), Text>()
  for (id, is_urgent, deadline) in open + withdrawn {
    if now < deadline and state.assignments.has((id, relay)) {
      (urgency, due) = rank(is_urgent, deadline)
      ids.put((urgency, due, id), id)
    }
  }

  ids
}

fn list(caller: SignedIn<Text>, request: Request, wanted: Paging) -> InboxPage {
  now = Clock.now()
  database.read(request, state => {
    _ = answers.approved_relay(state, caller.id)
    page = gather(state, caller.id, now)
      .all()
      .page(wanted.from, wanted.limit, (_, id) => find_item(state, id, caller.id, now))
    InboxPage { notices: page.items, next: page.next }
  })
}

data Confirmation is Json { languages: Languages, missed: List<Text> = [] }

fn confirm(caller: SignedIn<Text>, request: Request, id: Str, form: Confirmation) -> Response {
  response = database.write(request, caller, (state, tx) => {
    memory.allow_last_room(edit tx)
    answers.confirm(edit state, id, tx.user_id, form.languages, form.missed, tx.now)
    answered(state, id, tx.user_id, tx.now)
  })

  // A repeat gets the first reply, but the relay may since have confirmed what this one missed.
  if response.is_repeat {
    answers.check_untold(database.state(), id, caller.id, form.missed)
  }

  response
}

data Failure is Json { reason: Reason = "" }

fn report_failure(caller: SignedIn<Text>, request: Request, id: Str, form: Failure) -> Response {
  database.write(request, caller, (state, tx) => {
    memory.allow_last_room(edit tx)
    answers.report_failure(edit state, id, tx.user_id, form.reason, tx.now)
    answered(state, id, tx.user_id, tx.now)
  })
}

fn answered(state: State, id: Str, relay: Str, now: Moment) -> Response {
  http.json_of(200, find_item(state, id, relay, now) else panic("the relay has just answered it"))
}
