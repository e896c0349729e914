// How a claim's gap has moved from one submission to the next, and what each of them changed.
import error
import format { Flat }
import json { Json }
import sql { Row }
import server/db { Page, Tx }
import server/http
import server/owned
import server/verbs { Verbs }
import ./access { Viewer }
import ./estimates { Submission }
import ./line_rows { SentLine }
import ./money { Usd }

pub fn add_routes(edit router: http.Router<Text>) {
  router.query("GET /claims/:claim_id/submissions", list_submissions)
  router.query("GET /claims/:claim_id/submissions/:submission_id", show_submission)
}

data Entry is Json, Row { id: Int, submitted_at: Moment, submission: Flat<Submission> }

fn list_submissions(viewer: Viewer, edit tx: Tx, paging: owned.Wanted<50>) -> Page<Entry> {
  tx.page<Entry>(viewer.submissions(), "id", paging.page())
}

data PastLine is Json, Row { sent: Flat<SentLine>, amount: Usd }

// A revised line is in both lists, and one that was only sent again is in neither.
data Changes is Json { entry: Flat<Entry>, added: List<PastLine>, removed: List<PastLine> }

fn show_submission(viewer: Viewer, edit tx: Tx, submission_id: Int) -> Changes {
  entry = error.found(tx.find<Entry>(viewer.submissions(), submission_id))
  lines = viewer.lines().where("side = {entry.submission.value.side}")
  number = entry.submission.value.number
  Changes {
    entry: Flat(entry),
    added: tx.all<PastLine>("select * from {lines} where added_in = {number} order by id"),
    removed: tx.all<PastLine>("select * from {lines} where removed_in = {number} order by id"),
  }
}
