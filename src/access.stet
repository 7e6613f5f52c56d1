// Who may read which rows. A volunteer has a workshop of their own, and sees no other.
// A lead technician also sees each volunteer's tally, journal, shipments and results.
import server/http
import server/private_rows { Private, Reader }
import server/saved_state { Tx }
import ./scorecard { Scorecard }
import ./state { State }
import ./workshop { Workshop }

// Who is asking. The field is private, so that a handler can't read a row by itself.
pub check Viewer { reader: Reader }

pub fn viewer_for(caller: http.SignedIn<Text>) -> Viewer {
  claim result.reader.owner == caller.id

  Viewer { reader: private_rows.read_as(caller.id) }
}

// Who a change is for, which a handler can't set.
pub fn writer_for(tx: Tx) -> Viewer {
  claim result.reader.owner == tx.user_id

  Viewer { reader: private_rows.read_as(tx.user_id) }
}

// Lets a lead technician look over a volunteer's shoulder.
pub fn supervisor_of(_lead: http.Staff<Text>, volunteer: Str) -> Viewer {
  claim result.reader.owner == volunteer

  Viewer { reader: private_rows.read_as(volunteer) }
}

pub fn Viewer.volunteer(self) -> Str { @reader.owner }

// Returns a row that was found under the viewer's key.
pub fn Viewer.open<T>(self, stored: Private<T>) -> read T {
  from stored

  stored.read(@reader) else panic("a row belongs to the volunteer in its key")
}

// A volunteer who hasn't begun has an empty workshop.
pub fn workshop(state: State, viewer: Viewer) -> Workshop {
  viewer.open(state.workshops.get(viewer.volunteer()) else return Workshop())
}

pub fn scorecard(state: State, viewer: Viewer, exercise: Str) -> Scorecard? {
  viewer.open(try state.scorecards.get((viewer.volunteer(), exercise)))
}

// Counts a volunteer's jobs, finished or queued, so finishing one leaves this as it was.
pub fn count_jobs(state: State, viewer: Viewer) -> Int {
  saved = viewer.open(state.workshops.get(viewer.volunteer()) else return 0)
  state.journal.count_under(viewer.volunteer()) + saved.queue.bookings.size
}

pub fn last_job_number(state: State, viewer: Viewer) -> Int {
  viewer.open(state.workshops.get(viewer.volunteer()) else return 0).queue.last_number
}
