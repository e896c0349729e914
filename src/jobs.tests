// Lines and claims that many tests start from.
import ./money { Usd }
import ./scene { Job, open_job, usual_areas }
import ./side { Side }

// ## A roof and its slopes

pub const roofed_areas: [Str] = ["north", "south", "roof north south"]

pub const whole_line: Str = "W roof roof-replacement 24 sq 500"

pub const slope_lines: [Str] = [
  "N north roof-replacement 12 sq 500",
  "S south roof-replacement 12 sq 500",
]

// The insurer's three lines for each slope come to $5,347.50.
pub const by_slope: [Str] = [
  "N1 north tear-off 11.5 sq 90",
  "N2 north underlayment 11.5 sq 45",
  "N3 north shingles 11.5 sq 330",
  "S1 south tear-off 11.5 sq 90",
  "S2 south underlayment 11.5 sq 45",
  "S3 south shingles 11.5 sq 330",
]

// ## Estimates that differ

// Each side prices the north slope its own way, and only the contractor has the kitchen.
pub fn estimated_job(name: Str = "gulf", areas: [Str] = usual_areas) -> Job {
  job = open_job(name, areas)
  expect job.estimate(:contractor, [
    "C1 north roof-replacement 12 sq 500",
    "C2 south shingles 8 sq 300",
    "C3 kitchen paint 400 sf 1.25",
  ]).status() == 201
  expect job.estimate(:insurer, [
    "A1 north tear-off 1100 sf 0.90",
    "A2 north shingles 11 sq 320",
    "A3 south shingles 800 sf 3.10",
  ]).status() == 201
  job
}

// As `estimated_job`, with both slopes agreed.
pub fn agreed_job() -> Job {
  job = estimated_job()
  job.agree("north", 5500)
  job.agree("south", 2400)
  job
}

// ## Estimates that match

// One line on the north slope, and what it comes to.
pub table NorthLine | words: Str                           | amount: Usd {
  shingles_3000     | "1 north shingles 10 sq 300"         | 3000
  shingles_6000     | "N north shingles 12 sq 500"         | 6000
  new_roof_6000     | "N north roof-replacement 12 sq 500" | 6000
}

// Both sides list the line, and agree on its amount.
pub fn agreed_on(line: NorthLine, areas: [Str] = usual_areas, name: Str = "gulf") -> Job {
  job = open_job(name, areas)
  for side in Side.all { expect job.estimate(side, [line.words]).status() == 201 }
  job.agree("north", line.amount)
  job
}

// As `agreed_on`, and I-1 bills all of it.
pub fn billed_for(line: NorthLine, areas: [Str] = usual_areas, name: Str = "gulf") -> Job {
  job = agreed_on(line, areas, name)
  expect job.invoice("I-1", [("north", line.amount)]).status() == 201
  job
}

// The north slope is billed for $3,000. These sides then move their line to the south slope, and
// $3,000 is agreed there.
pub fn moved_job(movers: [Side]) -> Job {
  job = billed_for(:shingles_3000)
  for side in movers {
    expect job.supplement(side, 1, ["1 south shingles 10 sq 300"]).status() == 201
  }

  job.agree("south", 3000)
  job
}

// The north slope is billed for $3,000, and $2,000 is agreed for more work on the south one.
pub fn extended_job() -> Job {
  job = billed_for(:shingles_3000)
  expect job.supplement(:contractor, 1, ["2 south shingles 10 sq 200"]).status() == 201
  job.agree("south", 2000)
  job
}

// As `extended_job`, but the north slope is then agreed at $2,700, and invoice 2 credits it $300.
pub fn credited_job() -> Job {
  job = extended_job()
  expect job.supplement(:contractor, 2, ["1 north shingles 9 sq 300"]).status() == 201
  job.agree("north", 2700)
  expect job.invoice("C-1", [("north", -300)]).int_at("id") == 2
  job
}
