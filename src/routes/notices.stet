// Officers post notices, and follow how far each has got.
import error
import format { Flat }
import json { Json }
import server/http { Created, Reply, Request, Response, Staff }
import server/verbs { Verbs }
import /src/answers
import /src/island { SettlementIds }
import /src/notice { Notice, NoticeText }
import /src/office
import /src/report { Report }
import /src/state { State, database }
import ./paging { Paging }

pub fn add_routes(edit router: http.Router<Text>) {
  router.write("POST /notices", post)
  router.read("GET /notices", list)
  router.read("GET /notices/:id", show)
  router.write("POST /notices/:id/withdraw", withdraw)
  router.write("POST /notices/:id/escalate", escalate)
  router.write("POST /notices/:id/relays/:relay/ask", ask)
  router.write("POST /notices/:id/relays/:relay/strike", strike)
}

data NoticeView is Json {
  id: Text,
  text: Text,
  audience: SettlementIds,
  deadline: Moment,
  is_urgent: Bool,
  is_withdrawn: Bool,
}

fn view(id: Str, notice: Notice) -> NoticeView {
  Notice { text, audience, deadline, is_urgent, is_withdrawn } = notice
  NoticeView { id, text, audience, deadline, is_urgent, is_withdrawn }
}

data ReportView is Json { notice: Flat<NoticeView>, report: Flat<Report> }

fn with_report(state: State, id: Str, now: Moment) -> ReportView {
  notice = error.found(state.notices.get(id))
  ReportView { notice: Flat(view(id, notice)), report: Flat(report.on(state, id, notice, now)) }
}

fn show(_: Staff<Text>, request: Request, id: Str) -> ReportView {
  now = Clock.now()
  database.read(request, state => with_report(state, id, now))
}

data NoticeForm is Json {
  text: NoticeText,
  audience: SettlementIds,
  deadline: Moment,
  is_urgent: Bool = false,
}

fn post(officer: Staff<Text>, request: Request, form: NoticeForm) -> Response {
  NoticeForm { text, audience, deadline, is_urgent } = form
  notice = Notice { text, audience, deadline, is_urgent }
  database.write(request, officer, (state, tx) => {
    error.check(tx.now < deadline, "the deadline has to be in the future", code: "past_deadline")
    error.check(
      audience.all(settlement => state.settlements.has(settlement)),
      "the audience has to name known settlements",
      code: "unknown_settlement",
    )
    id = tx.new_id()
    office.post(edit state, id, notice, tx.now)
    Created(with_report(state, id, tx.now)).respond()
  })
}

fn withdraw(officer: Staff<Text>, request: Request, id: Str) -> Response {
  database.write(request, officer, (state, tx) => {
    office.withdraw(edit state, id, tx.now)
    http.json_of(200, with_report(state, id, tx.now))
  })
}

fn escalate(officer: Staff<Text>, request: Request, id: Str) -> Response {
  database.write(request, officer, (state, tx) => {
    office.escalate(edit state, id, tx.now)
    http.json_of(200, with_report(state, id, tx.now))
  })
}

fn ask(officer: Staff<Text>, request: Request, id: Str, relay: Str) -> Response {
  database.write(request, officer, (state, tx) => {
    office.ask(edit state, id, relay, tx)
    http.json_of(200, with_report(state, id, tx.now))
  })
}

fn strike(officer: Staff<Text>, request: Request, id: Str, relay: Str) -> Response {
  database.write(request, officer, (state, tx) => {
    answers.strike(edit state, id, relay, tx.now)
    http.json_of(200, with_report(state, id, tx.now))
  })
}

data NoticePage is Json { notices: List<NoticeView>, next: Text? }

// The newest come first.
fn list(_: Staff<Text>, request: Request, wanted: Paging) -> NoticePage {
  database.read(request, state => {
    page = state.notices.all()
      .reversed()
      .page(wanted.from, wanted.limit, (id, notice) => view(id, notice))
    NoticePage { notices: page.items, next: page.next }
  })
}
