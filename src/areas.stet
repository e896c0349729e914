// A claim's areas, which are the rooms and roof slopes that its estimates refer to, and which of
// them are parts of a whole.
import error
import format { Flat }
import json { Json }
import sql { Row }
import server/db { Tx }
import server/http
import server/verbs { Verbs }
import ./access { Adjuster, Party, Viewer }
import ./names { Code, Name }
import ./refusals { bad_field }
import ./wholes { Wholes }

pub fn add_routes(edit router: http.Router<Text>) {
  router.change("POST /claims/:claim_id/areas", add_area)
}

const max_areas = 500

// Only a whole has `covers`, which are the codes of its parts.
pub data Area is Json { code: Code, name: Name, covers: List<Text>? = none }
pub type Areas = List<Area> where it.size <= max_areas

// ## Adding areas

// `part_of` is the code of a whole that the claim already has.
data NewArea is Json { area: Flat<Area>, part_of: Text? = none }

// Either side may add one, as when hidden damage turns up in the attic.
fn add_area(party: Party, edit tx: Tx, sent: NewArea) -> http.Response {
  writer = party.lock(edit tx)
  (new, claim_id) = (sent.area.value, writer.viewer.claim_id)
  codes = load_codes(edit tx, writer.viewer)
  if codes.has(new.code) {
    fail error.conflict("the claim already has that area", code: "area_exists")
  }

  if codes.size >= max_areas {
    fail error.conflict("a claim can have {max_areas} areas", code: "too_many_areas")
  }

  wholes = load_wholes(edit tx, writer.viewer)
  check_part_of(sent, wholes)
  var free = codes.difference(Set.of(wholes.whole_of.keys() + wholes.whole_of.values()))
  check_covers(new, edit free, "covers")

  parts = if sent.part_of is some(whole) {
    part_rows(claim_id, whole, [new.code], from: wholes.parts_of(whole).size)
  } else {
    part_rows(claim_id, new.code, new.covers else [])
  }

  tx.insert(writer.areas(), AreaRow { claim_id, code: new.code, name: new.name })
  _ = tx.insert_all(writer.area_parts(), parts)
  http.empty(201)
}

// Checks the areas that a claim is opened with. A whole may come before its parts.
pub fn check_first(areas: [Area]) {
  if Set.of(areas.map(area => area.code)).size < areas.size {
    fail bad_field("areas", "must each have a code of their own")
  }

  var free = Set.of(areas.filter(area => area.covers is none).map(area => Text(area.code)))
  for at, area in areas { check_covers(area, edit free, "areas[{at}].covers") }
}

// Saves the areas that a claim is opened with, once `check_first` has passed them.
pub fn save_first(edit tx: Tx, adjuster: Adjuster, claim_id: Int, areas: [Area]) {
  rows = areas.map(area => AreaRow { claim_id, code: area.code, name: area.name })
  parts = areas.flat_map(area => part_rows(claim_id, area.code, area.covers else []))
  _ = tx.insert_all(adjuster.areas(), rows)
  _ = tx.insert_all(adjuster.area_parts(), parts)
}

fn check_part_of(sent: NewArea, wholes: Wholes) {
  whole = sent.part_of else return
  if sent.area.value.covers is not none {
    fail bad_field("part_of", "can't be given for an area that has covers")
  }

  if not wholes.is_whole(whole) { fail bad_field("part_of", "must be a whole of the claim") }
}

// `free` has the areas that are neither a whole nor a part. A new whole's parts are taken out of
// it, so that none is covered twice.
fn check_covers(area: Area, edit free: Set<Text>, field: Str) {
  parts = area.covers else return
  if parts.size < 2 { fail bad_field(field, "must have two or more areas") }
  for part in parts {
    if free.swap_remove(part) { continue }
    fail bad_field(
      field,
      "must be other areas of the claim, listed once, and neither wholes nor parts of one",
    )
  }
}

// ## Rows

data AreaRow is Row { claim_id: Int, code: Code, name: Name }

// `position` is the part's place in its whole's `covers`.
data PartRow is Row { claim_id: Int, whole: Text, part: Text, position: Int }

// `from` is how many parts the whole already has.
fn part_rows(claim_id: Int, whole: Str, parts: [Text], from: Int = 0) -> List<PartRow> {
  List.filled_by(parts.size, at => PartRow {
    claim_id,
    whole,
    part: parts[at],
    position: from + at,
  })
}

pub fn load(edit tx: Tx, viewer: Viewer) -> List<Area> {
  wholes = load_wholes(edit tx, viewer)
  tx.all<AreaRow>("select * from {viewer.areas()} order by code").map(row => Area {
    code: row.code,
    name: row.name,
    covers: if wholes.is_whole(row.code) { some(wholes.parts_of(row.code)) } else { none },
  })
}

pub fn load_codes(edit tx: Tx, viewer: Viewer) -> Set<Text> {
  Set.of(tx.all<Text>("select code from {viewer.areas()}"))
}

pub fn load_wholes(edit tx: Tx, viewer: Viewer) -> Wholes {
  // The map keeps the order of these rows, and a whole's `covers` is shown in that order.
  rows = tx.all<PartRow>("select * from {viewer.area_parts()} order by whole, position")

  // allow(slow-guard): it looks at each of at most 500 parts once.
  Wholes { whole_of: Map.of(rows, row => (row.part, row.whole)) }
}

// Reads one area's parts, in the order of its `covers`, for a route that doesn't need all of the
// claim's wholes. An area that isn't a whole has none.
pub fn load_parts(edit tx: Tx, viewer: Viewer, area: Str) -> List<Text> {
  tx.all<Text>("select part from {viewer.area_parts()} where whole = {area} order by position")
}
