// Each side submits its estimate, and then supplements to it.
import error
import json { Json }
import sql { Row }
import server/db { Tx }
import server/http { Created }
import server/verbs { Verbs }
import ./access { Party, Writer }
import ./comparison { Comparison }
import ./line { Line }
import ./line_rows { SentLine }
import ./names { Ref }
import ./refusals { bad_field }
import ./regrouping
import ./repeats { RepeatedWork }
import ./side { Side }
import ./supplement

pub fn add_routes(edit router: http.Router<Text>) {
  router.with(http.Options { max_body: 8_000_000, cpu: 2s }, large => {
    large.change("POST /claims/:claim_id/estimate", submit_estimate)
    large.change("POST /claims/:claim_id/supplements", submit_supplement)
  })
}

const max_lines = 2000       // in one side's estimate
const max_supplements = 500  // from one side

type SentLines = List<SentLine> where it.size <= max_lines
type Refs = List<Ref> where it.size <= max_lines
type SupplementNumber = Int where 1 <= it <= max_supplements

data Estimate is Json { lines: SentLines }

// The number keeps a supplement that's sent late, or twice, from undoing a newer one.
data Supplement is Json { number: SupplementNumber, lines: SentLines = [], withdraw: Refs = [] }

pub data Submission is Json, Row {
  claim_id: Int,
  side: Side,
  number: Int,         // A side's estimate is its submission 0.
  totals: Comparison,  // The whole claim, as this left it.
  changed_groups: List<Int>,
  reopened_groups: List<Int>,  // Those of the changed groups that had been agreed.
}

fn last_number(edit tx: Tx, writer: Writer) -> Int? {
  tx.one<Int>("select number from {writer.submissions()} order by number desc limit 1")
}

fn submit_estimate(party: Party, edit tx: Tx, estimate: Estimate) -> Created<Submission> {
  writer = party.lock(edit tx)
  if last_number(edit tx, writer) is not none {
    fail error.conflict("your side has its estimate, so send a supplement", code: "estimate_exists")
  }

  Created(submit(edit tx, writer, 0, estimate.lines, []))
}

fn submit_supplement(party: Party, edit tx: Tx, sent: Supplement) -> Created<Submission> {
  writer = party.lock(edit tx)
  last = last_number(edit tx, writer)
    else fail error.conflict("your side has no estimate to supplement", code: "no_estimate")
  if sent.number != last + 1 {
    fail error.conflict("your side's next supplement is number {last + 1}", code: "wrong_number")
  }

  Created(submit(edit tx, writer, sent.number, sent.lines, sent.withdraw))
}

fn submit(
  edit tx: Tx,
  writer: Writer,
  number: Int,
  sent: [SentLine],
  withdraw: [Ref],
) -> Submission {
  listed = line_rows.read_sent(edit tx, writer, sent)
  before = line_rows.load(edit tx, writer.viewer)
  withdrawn = read_withdrawn(withdraw, lines_of(writer.side, before), listed)
  after = supplement.apply(before, writer.side, listed, withdrawn)
  if after.count(each => each.side == writer.side) > max_lines {
    fail error.conflict("an estimate can have {max_lines} lines", code: "too_many_lines")
  }

  regrouped = regrouping.regroup(edit tx, writer, before, after) catch RepeatedWork(e) {
    fail refusals.repeated_work(
      sent.find_where(each => each.ref == e.ref) else panic("only a sent line is new")
    )
  }

  submission = Submission {
    claim_id: writer.viewer.claim_id,
    side: writer.side,
    number,
    totals: regrouped.totals,
    changed_groups: regrouped.changed,
    reopened_groups: regrouped.reopened,
  }

  tx.insert(writer.submissions(), submission)
  line_rows.save(
    edit tx,
    writer,
    number,
    lines_of(writer.side, before),
    lines_of(writer.side, after),
  )
  submission
}

fn lines_of(side: Side, lines: [Line]) -> List<Line> { lines.filter(each => each.side == side) }

// A misspelled ref is refused, since the line that was meant would stay in the estimate unnoticed.
fn read_withdrawn(refs: [Ref], own: [Line], listed: [Line]) -> Set<Text> {
  (known, relisted) = (refs_of(own), refs_of(listed))
  for at, ref in refs {
    if not known.has(ref) {
      fail bad_field("withdraw[{at}]", "isn't a line of your estimate")
    }

    if relisted.has(ref) { fail bad_field("withdraw[{at}]", "is also among the lines") }
  }

  Set.of(refs.map(ref => Text(ref)))
}

fn refs_of(lines: [Line]) -> Set<Text> { Set.of(lines.map(each => Text(each.ref))) }
