// Each side submits its estimate.
import error
import json { Json }
import sql { Row }
import server/db { Tx }
import server/http { Created }
import server/verbs { Verbs }
import ./access { Party }
import ./comparison { Comparison }
import ./groups
import ./line_rows { SentLine }
import ./side { Side }

pub fn add_routes(edit router: http.Router<Text>) {
  router.with(http.Options { max_body: 8_000_000, cpu: 2s }, large => {
    large.change("POST /claims/:claim_id/estimate", submit_estimate)
  })
}

const max_lines = 2000  // in one side's estimate

type SentLines = List<SentLine> where it.size <= max_lines

data Estimate is Json { lines: SentLines }

data Submission is Json, Row {
  claim_id: Int,
  side: Side,
  number: Int,         // A side's estimate is its submission 0.
  totals: Comparison,  // The whole claim, as this left it.
}

fn submit_estimate(party: Party, edit tx: Tx, estimate: Estimate) -> Created<Submission> {
  if tx.one<Int>("select max(number) from {party.submissions()} having count(*) > 0") is not none {
    fail error.conflict("your side has already submitted its estimate", code: "estimate_exists")
  }

  listed = line_rows.read_sent(edit tx, party, estimate.lines)
  before = line_rows.load(edit tx, party.viewer)
  groups.regroup(edit tx, party, before, before + listed)
  submission = Submission {
    claim_id: party.viewer.claim_id,
    side: party.side,
    number: 0,
    totals: groups.totals(groups.load(edit tx, party.viewer)),
  }

  tx.insert(party.submissions(), submission)
  line_rows.add(edit tx, party, listed, submission.number)
  Created(submission)
}
