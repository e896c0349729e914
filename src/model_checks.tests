// Compares what the server shows of a claim with the plain model in plain_claim.tests.
import json { Json }
import ./plain_claim { Agreement, Deal, Model, OpenDifference, Overbilled, Summary, Uninvoiced }
import ./plain_lines { Dollars, Who }
import ./scene { Job, read, read_all, supervisor }

pub fn expect_comparison(job: Job, model: Model) {
  shown = job.comparison()
  expect read<List<Summary>>(shown, "groups") == model.deals.map(deal => model.summary(deal))
  expect shown.json_at("totals") == json.encode(model.totals())
  expect shown.json_at("progress") == json.encode(model.progress())
}

data Shown is Json { side: Who, ref: Text, amount: Dollars }

pub fn expect_lines(job: Job, model: Model, deal: Deal) {
  shown = read<List<Shown>>(job.adjuster.get("{job.path}/groups/{deal.id}"), "lines")
  expect shown.map(line => "{line.side} {line.ref} {line.amount.units}").sorted()
    == deal.own(model.items).map(item => "{item.who} {item.ref} {item.cents()}").sorted()
}

data Issued is Json { id: Int, total: Dollars, void_reason: Text? }

// Compares the claim's invoices and each group's agreements.
pub fn expect_records(job: Job, model: Model, invoice_ids: [Int]) {
  issued = read_all<Issued>(job.adjuster, "{job.path}/invoices")
  expect issued.map(each => each.id) == invoice_ids
  expect issued.map(each => each.void_reason is not none) == model.is_void
  expect issued.filter(each => each.void_reason is none).sum(each => each.total)
    == read<Dollars>(job.comparison(), "progress.invoiced")
  for deal in model.deals {
    shown = job.contractor.get("{job.path}/groups/{deal.id}/agreements")
    expect read<List<Agreement>>(shown, "items") == deal.agreements
  }
}

// `claims` are all that the server has.
pub fn expect_reports(claims: [Model]) {
  expect read_all<OpenDifference>(supervisor(), "/reports/open-differences")
    == plain_claim.open_differences(claims)
  expect read_all<Uninvoiced>(supervisor(), "/reports/uninvoiced") == plain_claim.uninvoiced(claims)
  expect read_all<Overbilled>(supervisor(), "/reports/overbilled") == plain_claim.overbilled(claims)
}

// The claim's total excess, as the server reports it.
pub fn reported_excess(model: Model) -> Dollars {
  read_all<Overbilled>(supervisor(), "/reports/overbilled")
    .filter(row => row.claim_number == model.number)
    .sum(row => row.excess)
}
