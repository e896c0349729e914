// Insurance claims, and the areas of each: the rooms and roof slopes that its estimates refer to.
import error
import format
import json { Json }
import sql { Row }
import server/db { Page, Tx }
import server/http { Created, SignedIn }
import server/owned
import server/verbs { Verbs }
import ./access { Adjuster, Party, Viewer }
import ./names { Code, Name }
import ./refusals { bad_field }
import ./wholes { Wholes }

pub fn add_routes(edit router: http.Router<Text>) {
  router.with(http.Options { max_body: 1_000_000 }, large => {
    large.change("POST /claims", open_claim)
  })

  router.read("GET /claims", list_claims)
  router.query("GET /claims/:claim_id", show_claim)
  router.change("POST /claims/:claim_id/areas", add_area)
}

const max_areas = 500

data Claim is Json, Row {
  id: Int,
  number: Text,
  address: Text,
  adjuster_id: Int,
  contractor_id: Int,
  opened_at: Moment,
}

// Only a whole has `covers`, which are the codes of its parts.
data Area is Json { code: Code, name: Name, covers: List<Text>? = none }
data AreaRow is Row { claim_id: Int, code: Code, name: Name }
data PartRow is Row { claim_id: Int, whole: Text, part: Text, position: Int }

// Takes a new whole's parts out of `free`, the areas that are neither a whole nor a part.
fn Area.take_parts(self, edit free: Set<Text>, field: Str) {
  parts = @covers else return
  if parts.size < 2 { fail bad_field(field, "must have two or more areas") }
  for part in parts {
    if free.swap_remove(part) { continue }
    fail bad_field(
      field,
      "must be other areas of the claim, listed once, and neither wholes nor parts of one",
    )
  }
}

fn Area.part_rows(self, claim_id: Int) -> List<PartRow> {
  parts = @covers else return []
  List.filled_by(parts.size, at => PartRow {
    claim_id,
    whole: @code,
    part: parts[at],
    position: at,
  })
}

type Areas = List<Area> where it.size <= max_areas

data NewClaim is Json { number: Name, address: Name, contractor_id: Int, areas: Areas = [] }
data Opened is Json, Row { id: Int }

fn open_claim(adjuster: Adjuster, edit tx: Tx, new: NewClaim) -> Created<Opened> {
  if not access.is_contractor(edit tx, new.contractor_id) {
    fail bad_field("contractor_id", "must be a contractor's account")
  }

  if Set.of(new.areas.map(area => area.code)).size < new.areas.size {
    fail bad_field("areas", "must each have a code of their own")
  }

  var free = Set.of(new.areas.filter(area => area.covers is none).map(area => Text(area.code)))
  for at, area in new.areas { area.take_parts(edit free, "areas[{at}].covers") }

  opened = tx.execute_one<Opened>("""
    insert into {adjuster.claims()} (number, address, adjuster_id, contractor_id)
    values ({new.number}, {new.address}, {adjuster.id}, {new.contractor_id})
    on conflict (number) do nothing returning id
    """)
    else fail error.conflict("a claim already has that number", code: "claim_exists")

  rows = new.areas.map(area => AreaRow { claim_id: opened.id, code: area.code, name: area.name })
  _ = tx.insert_all(adjuster.areas(), rows)
  _ = tx.insert_all(adjuster.area_parts(), new.areas.flat_map(area => area.part_rows(opened.id)))
  Created(opened)
}

fn list_claims(caller: SignedIn<Text>, paging: owned.Wanted<100>) -> Page<Claim> {
  db.page<Claim>(access.visible_claims(caller), "id", paging.page())
}

data ClaimView is Json { details: format.Flat<Claim>, areas: List<Area> }

fn show_claim(viewer: Viewer, edit tx: Tx) -> ClaimView {
  wholes = load_wholes(edit tx, viewer)
  ClaimView {
    details: format.Flat(error.found(tx.one<Claim>("select * from {viewer.claims()}"))),
    areas: tx.all<AreaRow>("select * from {viewer.areas()} order by code").map(row => Area {
      code: row.code,
      name: row.name,
      covers: if wholes.is_whole(row.code) { some(wholes.parts_of(row.code)) } else { none },
    }),
  }
}

pub fn area_codes(edit tx: Tx, viewer: Viewer) -> Set<Text> {
  Set.of(tx.all<Text>("select code from {viewer.areas()}"))
}

pub fn load_wholes(edit tx: Tx, viewer: Viewer) -> Wholes {
  rows = tx.all<PartRow>("select * from {viewer.area_parts()} order by whole, position")

  // allow(slow-guard): it looks at each of at most 500 parts once.
  Wholes { whole_of: Map.of(rows, row => (row.part, row.whole)) }
}

// Only a whole has any.
pub fn parts_of(edit tx: Tx, viewer: Viewer, area: Str) -> List<Text> {
  tx.all<Text>("select part from {viewer.area_parts()} where whole = {area} order by position")
}

// `part_of` is the code of a whole that the claim already has.
data NewArea is Json { area: format.Flat<Area>, part_of: Text? = none }

// Returns the row that makes a new area the whole's last part.
fn Area.join(self, whole: Str, wholes: Wholes, claim_id: Int) -> PartRow {
  if @covers is not none {
    fail bad_field("part_of", "can't be given for an area that has covers")
  }

  if not wholes.is_whole(whole) { fail bad_field("part_of", "must be a whole of the claim") }
  PartRow { claim_id, whole, part: @code, position: wholes.parts_of(whole).size }
}

// Either side may add one, as when hidden damage turns up in the attic.
fn add_area(party: Party, edit tx: Tx, sent: NewArea) -> http.Response {
  writer = party.lock(edit tx)
  (new, claim_id) = (sent.area.value, writer.viewer.claim_id)
  codes = area_codes(edit tx, writer.viewer)
  if codes.has(new.code) {
    fail error.conflict("the claim already has that area", code: "area_exists")
  }

  if codes.size >= max_areas {
    fail error.conflict("a claim can have {max_areas} areas", code: "too_many_areas")
  }

  wholes = load_wholes(edit tx, writer.viewer)
  var part_rows = new.part_rows(claim_id)
  if sent.part_of is some(whole) { part_rows.push(new.join(whole, wholes, claim_id)) }
  var free = codes.difference(Set.of(wholes.whole_of.keys() + wholes.whole_of.values()))
  new.take_parts(edit free, "covers")

  tx.insert(writer.areas(), AreaRow { claim_id, code: new.code, name: new.name })
  _ = tx.insert_all(writer.area_parts(), part_rows)
  http.empty(201)
}
