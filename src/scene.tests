// Helpers for the tests that run the real server beside an empty database, on a simulated network
// and clock.
import json { Json }
import keys { FakeKeys }
import server/db { Schema }
import server/scenarios { Reply, TestClient, as_user }
import server/test_db
import ./access { Role }
import ./database
import ./main
import ./money { Usd }
import ./side { Side }

pub const admin_token: Str = "the admin's token for tests"

// The test database accepts any client, so its password is empty.
pub fn server_keys() -> FakeKeys {
  FakeKeys.with_keys([("DATABASE_URL", "".bytes), ("ADMIN_TOKEN", admin_token.bytes)])
}

pub fn with_server(scene: fn()) { test_db.run(main.main, database.Migrations.steps, scene) }

pub fn with_token(name: Str, token: Str) -> TestClient {
  as_user(name).with_header("authorization", "Bearer {token}")
}

pub fn supervisor() -> TestClient { with_token("admin", admin_token) }

pub data Person { id: Int, client: TestClient }

pub fn add_person(name: Str, role: Role) -> Person {
  body = json.object().put("name", name).put("role", role).finish()
  id = supervisor().post("/accounts", body).int_at("id")
  token = supervisor().post("/accounts/{id}/token", "").text_at("token")
  Person { id, client: with_token(name, token) }
}

// A claim and its two sides. It usually has two roof slopes and a kitchen.
pub data Job { path: Text, contractor: TestClient, adjuster: TestClient }

// An area is given as its code, and then the codes of any that it covers, as in "roof north south".
fn area_of(words: Str, claim_number: Str) -> Area {
  codes = words.words().map(code => Text(code))
  Area {
    code: codes[0],
    name: "The {codes[0]} of {claim_number}",
    covers: if codes.size > 1 { some(copy codes[1..]) } else { none },
  }
}

data Area is Json { code: Text, name: Text, covers: List<Text>? }

const usual_areas: [Str] = ["north", "south", "kitchen"]

pub fn claim_body(number: Str, contractor_id: Int, areas: [Str] = usual_areas) -> Text {
  json.object()
    .put("number", number)
    .put("address", "12 {number} Street")
    .put("contractor_id", contractor_id)
    .put("areas", areas.map(words => area_of(words, number)))
    .finish()
}

pub fn open_job(name: Str = "gulf", areas: [Str] = usual_areas) -> Job {
  contractor = add_person("{name}-contractor", :contractor)
  adjuster = add_person("{name}-adjuster", :adjuster).client
  id = adjuster.post("/claims", claim_body(name, contractor.id, areas)).int_at("id")
  Job { path: "/claims/{id}", contractor: contractor.client, adjuster }
}

pub fn Job.add_area(self, words: Str) -> Reply {
  @contractor.post("{@path}/areas", json.encode(area_of(words, @path)))
}

pub fn Job.add_part(self, side: Side, code: Str, whole: Str = "roof") -> Reply {
  area = json.object().put("code", code).put("name", "The {code} of {@path}").put("part_of", whole)
  @client(side).post("{@path}/areas", area.finish())
}

// Makes a line's JSON from words such as "A1 north shingles 12 sq 300".
fn line_json(words: Str) -> Text {
  [ref, area, task, quantity, unit, price] = words.words().list() else panic("a line has six words")
  texts =
    json.object().put("ref", ref).put("area", area).put("task", task).put("unit", unit).finish()
  texts.trim_suffix("}") + ",\"quantity\":{quantity},\"unit_price\":{price}}"
}

fn lines_json(lines: [Str]) -> Text { "[" + lines.map(words => line_json(words)).join(",") + "]" }

pub fn Job.client(self, side: Side) -> TestClient {
  match side {
    :contractor => @contractor
    :insurer => @adjuster
  }
}

pub fn Job.estimate(self, side: Side, lines: [Str]) -> Reply {
  @client(side).post("{@path}/estimate", "\{\"lines\":{lines_json(lines)}}")
}

pub fn Job.supplement(self, side: Side, number: Int, lines: [Str], withdraw: [Str] = []) -> Reply {
  rest = json.object().put("number", number).put("withdraw", withdraw).finish().trim_suffix("}")
  @client(side).post("{@path}/supplements", rest + ",\"lines\":{lines_json(lines)}}")
}

// A comparison in a reply, as "gap = scope + quantity + price".
pub fn parts(reply: Reply, path: Str) -> Text {
  at = ["gap", "scope", "quantity", "price"].map(name => reply.json_at("{path}.{name}"))
  "{at[0]} = {at[1]} + {at[2]} + {at[3]}"
}

pub fn Job.comparison(self) -> Reply { @adjuster.get("{@path}/comparison") }

// The path of the group for this area and work.
pub fn Job.group_path(self, area: Str, work: Str = "roofing") -> Text {
  listed =
    json.try_decode<List<Listed>>(@comparison().json_at("groups")) else panic("those aren't groups")
  found = listed.first_where(each => each.area == area and each.work == work)
    else panic("there's no such group")
  "{@path}/groups/{found.id}"
}

data Listed is Json { id: Int, area: Text, work: Text }

pub fn Job.group(self, area: Str, work: Str = "roofing") -> Reply {
  @adjuster.get(@group_path(area, work))
}

// Each side prices the north slope its own way, and only the contractor has the kitchen.
pub fn estimated_job(name: Str = "gulf", areas: [Str] = usual_areas) -> Job {
  job = open_job(name, areas)
  expect job.estimate(:contractor, [
    "C1 north roof-replacement 12 sq 500",
    "C2 south shingles 8 sq 300",
    "C3 kitchen paint 400 sf 1.25",
  ]).status() == 201
  expect job.estimate(:insurer, [
    "A1 north tear-off 1100 sf 0.90",
    "A2 north shingles 11 sq 320",
    "A3 south shingles 800 sf 3.10",
  ]).status() == 201
  job
}

pub fn offer_body(version: Int, amount: Usd) -> Text {
  json.object().put("version", version).put("amount", amount).finish()
}

// Offers an amount for a group as it is now.
pub fn Job.offer(self, side: Side, area: Str, amount: Usd, work: Str = "roofing") -> Reply {
  path = @group_path(area, work)
  version = @client(side).get(path).int_at("standing.version")
  @client(side).post("{path}/offers", offer_body(version, amount))
}

pub fn Job.agree(self, area: Str, amount: Usd, work: Str = "roofing") {
  expect @offer(:contractor, area, amount, work).status() == 200
  expect @offer(:insurer, area, amount, work).text_at("status") == "agreed"
}

pub fn Job.status(self, area: Str, work: Str = "roofing") -> Text {
  @group(area, work).text_at("standing.status")
}

pub fn agreed_job() -> Job {
  job = estimated_job()
  job.agree("north", 5500)
  job.agree("south", 2400)
  job
}

data Item is Json { group_id: Int, amount: Usd }

// Invoices the roofing of some areas.
pub fn Job.invoice(self, number: Str, amounts: [(Str, Usd)]) -> Reply {
  items = amounts.map(((area, amount)) => Item { group_id: @group(area).int_at("id"), amount })
  @contractor.post(
    "{@path}/invoices",
    json.object().put("number", number).put("items", items).finish(),
  )
}

pub fn void_body(reason: Str) -> Text { json.object().put("reason", reason).finish() }

// An invoice's id counts up from 1, and a refused one may use one up.
pub fn Job.void(self, id: Int, reason: Str = "Sent by mistake") -> Reply {
  @contractor.post("{@path}/invoices/{id}/void", void_body(reason))
}

// Both sides list 10 squares at $300 on the north slope, agree on $3,000, and it's all invoiced.
pub fn billed_job(name: Str = "gulf") -> Job {
  job = open_job(name)
  for side in Side.all {
    expect job.estimate(side, ["1 north shingles 10 sq 300"]).status() == 201
  }

  job.agree("north", 3000)
  expect job.invoice("I-1", [("north", 3000)]).status() == 201
  job
}

// These sides then move their line to the south slope, and $3,000 is agreed there.
pub fn moved_job(movers: [Side]) -> Job {
  job = billed_job()
  for side in movers {
    expect job.supplement(side, 1, ["1 south shingles 10 sq 300"]).status() == 201
  }

  job.agree("south", 3000)
  job
}

// The north slope is billed, and $2,000 is agreed for more work on the south one.
pub fn extended_job() -> Job {
  job = billed_job()
  expect job.supplement(:contractor, 1, ["2 south shingles 10 sq 200"]).status() == 201
  job.agree("south", 2000)
  job
}

// The north slope is then agreed at $2,700, and invoice 2 credits the other $300.
pub fn credited_job() -> Job {
  job = extended_job()
  expect job.supplement(:contractor, 2, ["1 north shingles 9 sq 300"]).status() == 201
  job.agree("north", 2700)
  expect job.invoice("C-1", [("north", -300)]).int_at("id") == 2
  job
}

pub const roofed_areas: [Str] = ["north", "south", "roof north south"]

// Both sides list a new roof on the north slope, agree on $6,000, and it's all invoiced.
pub fn billed_slope() -> Job {
  job = open_job(areas: roofed_areas)
  for side in Side.all {
    expect job.estimate(side, ["N north roof-replacement 12 sq 500"]).status() == 201
  }

  job.agree("north", 6000)
  expect job.invoice("I-1", [("north", 6000)]).status() == 201
  job
}

// Both sides list 12 squares of shingles on the north slope, and agree on $6,000.
pub fn shingled_slope() -> Job {
  job = open_job(areas: roofed_areas)
  for side in Side.all {
    expect job.estimate(side, ["N north shingles 12 sq 500"]).status() == 201
  }

  job.agree("north", 6000)
  job
}

pub const whole_line: Str = "W roof roof-replacement 24 sq 500"

pub const slope_lines: [Str] = [
  "N north roof-replacement 12 sq 500",
  "S south roof-replacement 12 sq 500",
]

// The insurer's three lines for each slope come to $5,347.50.
pub const by_slope: [Str] = [
  "N1 north tear-off 11.5 sq 90",
  "N2 north underlayment 11.5 sq 45",
  "N3 north shingles 11.5 sq 330",
  "S1 south tear-off 11.5 sq 90",
  "S2 south underlayment 11.5 sq 45",
  "S3 south shingles 11.5 sq 330",
]

// Each row of the report on overbilling, as its area, status, invoiced amount and excess.
pub fn excesses() -> List<Text> {
  page = supervisor().get("/reports/overbilled")
  List.filled_by(page.int_at("items.size"), at => {
    texts = ["area", "status"].map(name => page.text_at("items.{at}.{name}"))
    amounts = ["invoiced", "excess"].map(name => page.json_at("items.{at}.{name}"))
    (texts + amounts).join(" ")
  })
}
