// The client for the tests that run the real server beside an empty database, on a simulated
// network and clock. jobs.tests has the claims that many of them start from.
import json { Json }
import keys { FakeKeys }
import server/db { Schema }
import server/scenarios { Reply, TestClient, as_user }
import server/test_db
import ./access { Role }
import ./database
import ./main
import ./money { Usd }
import ./side { Side }

// ## The server and its accounts

pub const admin_token: Str = "the admin's token for tests"

// The test database accepts any client, so its password is empty.
pub fn server_keys() -> FakeKeys {
  FakeKeys.with_keys([("DATABASE_URL", "".bytes), ("ADMIN_TOKEN", admin_token.bytes)])
}

pub fn with_server(scene: fn()) { test_db.run(main.main, database.Migrations.steps, scene) }

pub fn with_token(name: Str, token: Str) -> TestClient {
  as_user(name).with_header("authorization", "Bearer {token}")
}

pub fn supervisor() -> TestClient { with_token("admin", admin_token) }

pub data Person { id: Int, client: TestClient }

pub fn add_person(name: Str, role: Role) -> Person {
  body = json.object().put("name", name).put("role", role).finish()
  id = supervisor().post("/accounts", body).int_at("id")
  token = supervisor().post("/accounts/{id}/token", "").text_at("token")
  Person { id, client: with_token(name, token) }
}

// ## Claims and their areas

// A claim and its two sides. It usually has two roof slopes and a kitchen.
pub data Job { path: Text, contractor: TestClient, adjuster: TestClient }

// An area is given as its code, and then the codes of any that it covers, as in "roof north south".
fn area_of(words: Str, claim_number: Str) -> Area {
  codes = words.words().map(code => Text(code))
  Area {
    code: codes[0],
    name: "The {codes[0]} of {claim_number}",
    covers: if codes.size > 1 { some(copy codes[1..]) } else { none },
  }
}

data Area is Json { code: Text, name: Text, covers: List<Text>? }

pub const usual_areas: [Str] = ["north", "south", "kitchen"]

pub fn claim_body(number: Str, contractor_id: Int, areas: [Str] = usual_areas) -> Text {
  json.object()
    .put("number", number)
    .put("address", "12 {number} Street")
    .put("contractor_id", contractor_id)
    .put("areas", areas.map(words => area_of(words, number)))
    .finish()
}

pub fn open_job(name: Str = "gulf", areas: [Str] = usual_areas) -> Job {
  contractor = add_person("{name}-contractor", :contractor)
  adjuster = add_person("{name}-adjuster", :adjuster).client
  id = adjuster.post("/claims", claim_body(name, contractor.id, areas)).int_at("id")
  Job { path: "/claims/{id}", contractor: contractor.client, adjuster }
}

pub fn Job.add_area(self, words: Str) -> Reply {
  @contractor.post("{@path}/areas", json.encode(area_of(words, @path)))
}

pub fn Job.add_part(self, side: Side, code: Str, whole: Str = "roof") -> Reply {
  area = json.object().put("code", code).put("name", "The {code} of {@path}").put("part_of", whole)
  @client(side).post("{@path}/areas", area.finish())
}

// ## Estimates and their groups

// Its numbers are sent as they're written, so that a test can send ones that the server refuses.
data SentLine is Json {
  ref: Text,
  area: Text,
  task: Text,
  quantity: json.RawJson,
  unit: Text,
  unit_price: json.RawJson,
  description: Text?,
}

fn number_of(word: Str) -> json.RawJson {
  json.try_decode<json.RawJson>(word) else panic("that isn't a number")
}

// A line is given as words such as "A1 north shingles 12 sq 300". A seventh is its description.
fn line_of(text: Str) -> SentLine {
  words = text.words().list()
  [ref, area, task, quantity, unit, price, ..] = words else panic("a line has six words")
  SentLine {
    ref,
    area,
    task,
    quantity: number_of(quantity),
    unit,
    unit_price: number_of(price),
    description: words.get(6),
  }
}

pub fn Job.client(self, side: Side) -> TestClient {
  match side {
    :contractor => @contractor
    :insurer => @adjuster
  }
}

pub fn Job.estimate(self, side: Side, lines: [Str]) -> Reply {
  body = json.object().put("lines", lines.map(text => line_of(text)))
  @client(side).post("{@path}/estimate", body.finish())
}

pub fn Job.supplement(self, side: Side, number: Int, lines: [Str], withdraw: [Str] = []) -> Reply {
  body = json.object()
    .put("number", number)
    .put("withdraw", withdraw)
    .put("lines", lines.map(text => line_of(text)))
  @client(side).post("{@path}/supplements", body.finish())
}

pub fn Job.comparison(self) -> Reply { @adjuster.get("{@path}/comparison") }

data Listed is Json { id: Int, area: Text, work: Text }

pub fn Job.group_id(self, area: Str, work: Str = "roofing") -> Int {
  listed = read<List<Listed>>(@comparison(), "groups")
  found = listed.first_where(each => each.area == area and each.work == work)
    else panic("there's no such group")
  found.id
}

pub fn Job.group_path(self, area: Str, work: Str = "roofing") -> Text {
  "{@path}/groups/{@group_id(area, work)}"
}

pub fn Job.group(self, area: Str, work: Str = "roofing") -> Reply {
  @adjuster.get(@group_path(area, work))
}

pub fn Job.status(self, area: Str, work: Str = "roofing") -> Text {
  @group(area, work).text_at("standing.status")
}

pub fn Job.invoiced(self, area: Str, work: Str = "roofing") -> Text {
  @group(area, work).json_at("standing.invoiced")
}

// ## Offers

pub fn offer_body(version: Int, amount: Usd) -> Text {
  json.object().put("version", version).put("amount", amount).finish()
}

// Offers an amount for a group as it is now.
pub fn Job.offer(self, side: Side, area: Str, amount: Usd, work: Str = "roofing") -> Reply {
  path = @group_path(area, work)
  version = @client(side).get(path).int_at("standing.version")
  @client(side).post("{path}/offers", offer_body(version, amount))
}

pub fn Job.agree(self, area: Str, amount: Usd, work: Str = "roofing") {
  expect @offer(:contractor, area, amount, work).status() == 200
  expect @offer(:insurer, area, amount, work).text_at("status") == "agreed"
}

// ## Invoices

data Item is Json { group_id: Int, amount: Usd }

// Each item is a group's id and an amount.
pub fn invoice_body(number: Str, items: [(Int, Usd)]) -> Text {
  json.object()
    .put("number", number)
    .put("items", items.map(((group_id, amount)) => Item { group_id, amount }))
    .finish()
}

// This sends one request, so it suits a race.
pub fn Job.invoice_by_id(self, number: Str, items: [(Int, Usd)]) -> Reply {
  @contractor.post("{@path}/invoices", invoice_body(number, items))
}

// A group is given as its area, and then its work if that isn't roofing, as in "north decking".
pub fn Job.invoice(self, number: Str, items: [(Str, Usd)]) -> Reply {
  @invoice_by_id(number, items.map(((group, amount)) => {
    (area, work) = group.cut(' ')
    (@group_id(area, work else "roofing"), amount)
  }))
}

pub fn void_body(reason: Str) -> Text { json.object().put("reason", reason).finish() }

// An invoice's id counts up from 1, and a refused one may use one up.
pub fn Job.void(self, id: Int, reason: Str = "Sent by mistake") -> Reply {
  @contractor.post("{@path}/invoices/{id}/void", void_body(reason))
}

// ## Replies

pub fn read<T: Json + Owned>(reply: Reply, path: Str) -> T {
  json.try_decode<T>(reply.json_at(path)) else panic("the reply has another shape")
}

// A comparison in a reply, as "gap = scope + quantity + price".
pub fn parts(reply: Reply, path: Str) -> Text {
  at = ["gap", "scope", "quantity", "price"].map(name => reply.json_at("{path}.{name}"))
  "{at[0]} = {at[1]} + {at[2]} + {at[3]}"
}

pub fn expect_bad_field(reply: Reply, field: Str) {
  expect reply.status() == 400 and reply.text_at("field") == field
}

pub fn expect_refused(reply: Reply, code: Str) {
  expect reply.status() == 409 and reply.text_at("code") == code
}

pub fn expect_repeat(reply: Reply, field: Str = "lines[0]") {
  expect_refused(reply, "repeats_agreed_work")
  expect reply.text_at("field") == field
}

pub fn expect_overbilled(reply: Reply, by: Str) {
  expect_refused(reply, "claim_overbilled")
  expect reply.text_at("error").contains(" {by} ")
}

// ## Lists and reports

// Returns every page of a list.
pub fn pages(client: TestClient, path: Str, size: Int) -> List<Reply> {
  var found = List<Reply>(), after = ""
  loop {
    page = client.get("{path}?limit={size}&after={after}")
    found.push(page)
    after = json.parse(page.body).at("next").opt_text() else return found
  }
}

// Reads a whole list in small pages, so that some of them end between equal amounts.
pub fn read_all<T: Json + Owned>(client: TestClient, path: Str) -> List<T> {
  pages(client, path, size: 4).flat_map(page => read<List<T>>(page, "items"))
}

// Returns the first page of a supervisor's report.
pub fn report(name: Str) -> Reply { supervisor().get("/reports/{name}") }

// Each row of the report on overbilling, as its area, status, invoiced amount and excess.
pub fn excesses() -> List<Text> {
  page = report("overbilled")
  List.filled_by(page.int_at("items.size"), at => {
    texts = ["area", "status"].map(name => page.text_at("items.{at}.{name}"))
    amounts = ["invoiced", "excess"].map(name => page.json_at("items.{at}.{name}"))
    (texts + amounts).join(" ")
  })
}
