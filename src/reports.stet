// The routes that tell of what's done.
import error
import json { Json }
import server/http { Request, SignedIn, Staff }
import server/verbs { Verbs }
import ./access { Viewer }
import ./scorecard { ResultView }
import ./shipment { Report }
import ./state { State, database }
import ./workshop { Entry, Tally }

pub fn add_routes(edit router: http.Router<Text>) {
  router.read("GET /journal", own_journal)
  router.read("GET /shipments", own_shipments)
  router.read("GET /volunteers", volunteers)
  router.read("GET /volunteers/:id/journal", journal_of)
  router.read("GET /volunteers/:id/shipments", shipments_of)
  router.read("GET /exercises/:name/results", results)
}

type PageSize = Int where 1 <= it <= 200
data Wanted is http.Query { from: Text = "", limit: PageSize = 50 }

// `next` is the `from` for the following page, if there is one.
data Page<T> { items: List<T>, next: Text? }
Page<T: Json> is Json

fn own_journal(caller: SignedIn<Text>, request: Request, wanted: Wanted) -> Page<Entry> {
  database.read(request, state => journal(state, access.viewer_for(caller), wanted))
}

fn journal(state: State, viewer: Viewer, wanted: Wanted) -> Page<Entry> {
  rows = state.journal.all().under(viewer.volunteer()).reversed()
  page = rows.page(wanted.from, wanted.limit, (_, stored) => copy viewer.open(stored))
  Page { items: page.items, next: page.next }
}

fn own_shipments(caller: SignedIn<Text>, request: Request, wanted: Wanted) -> Page<Report> {
  database.read(request, state => shipments(state, access.viewer_for(caller), wanted))
}

fn shipments(state: State, viewer: Viewer, wanted: Wanted) -> Page<Report> {
  rows = state.shipments.all().under(viewer.volunteer()).reversed()
  page = rows.page(wanted.from, wanted.limit, (_, stored) => viewer.open(stored).report())
  Page { items: page.items, next: page.next }
}

data Standing is Json { id: Text, name: Text, tally: Tally }

// Lists the volunteers who have begun.
fn volunteers(lead: Staff<Text>, request: Request, wanted: Wanted) -> Page<Standing> {
  accounts = database.members()
  database.read(request, state => {
    page = state.workshops.all().page(wanted.from, wanted.limit, (id, stored) => {
      member = try accounts.get(id)  // A workshop is deleted just after its volunteer's account.
      Standing { id, name: member.name, tally: access.supervisor_of(lead, id).open(stored).tally }
    })

    Page { items: page.items, next: page.next }
  })
}

fn journal_of(lead: Staff<Text>, request: Request, id: Str, wanted: Wanted) -> Page<Entry> {
  _ = error.found(database.members().get(id))
  database.read(request, state => journal(state, access.supervisor_of(lead, id), wanted))
}

fn shipments_of(lead: Staff<Text>, request: Request, id: Str, wanted: Wanted) -> Page<Report> {
  _ = error.found(database.members().get(id))
  database.read(request, state => shipments(state, access.supervisor_of(lead, id), wanted))
}

fn results(lead: Staff<Text>, request: Request, name: Str, wanted: Wanted) -> Page<ResultView> {
  accounts = database.members()
  database.read(request, state => {
    if not state.exercises.has(name) { fail error.not_found() }
    rows = state.scorecards.all_by(it => it.rank).under(name)
    page = rows.page(wanted.from, wanted.limit, ((id, _), stored) => {
      _ = try accounts.get(id)  // A scorecard is deleted just after its volunteer's account.
      access.supervisor_of(lead, id).open(stored).view(id)
    })

    Page { items: page.items, next: page.next }
  })
}
