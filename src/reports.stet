// The routes that tell of what's done.
import json { Json }
import server/http { Request, SignedIn }
import server/verbs { Verbs }
import ./access { Viewer }
import ./shipment { Report }
import ./state { State, database }
import ./workshop { Entry }

pub fn add_routes(edit router: http.Router<Text>) {
  router.read("GET /journal", journal)
  router.read("GET /shipments", own_shipments)
}

type PageSize = Int where 1 <= it <= 200
data Wanted is http.Query { from: Text = "", limit: PageSize = 50 }

// `next` is the `from` for the following page, if there is one.
data Page<T> { items: List<T>, next: Text? }
Page<T: Json> is Json

fn journal(caller: SignedIn<Text>, request: Request, wanted: Wanted) -> Page<Entry> {
  database.read(request, state => {
    viewer = access.viewer_for(caller)
    rows = state.journal.all().under(viewer.volunteer()).reversed()
    page = rows.page(wanted.from, wanted.limit, (_, stored) => viewer.open(stored))
    Page { items: page.items, next: page.next }
  })
}

fn own_shipments(caller: SignedIn<Text>, request: Request, wanted: Wanted) -> Page<Report> {
  database.read(request, state => shipments(state, access.viewer_for(caller), wanted))
}

fn shipments(state: State, viewer: Viewer, wanted: Wanted) -> Page<Report> {
  rows = state.shipments.all().under(viewer.volunteer()).reversed()
  page = rows.page(wanted.from, wanted.limit, (_, stored) => viewer.open(stored).report())
  Page { items: page.items, next: page.next }
}
