// An adjuster opens an insurance claim, with a contractor as its other side.
import error
import format
import json { Json }
import sql { Row }
import server/db { Page, Tx }
import server/http { Created, SignedIn }
import server/owned
import server/verbs { Verbs }
import ./access { Adjuster, Viewer }
import ./areas { Area, Areas }
import ./names { Name }
import ./refusals { bad_field }

pub fn add_routes(edit router: http.Router<Text>) {
  router.with(http.Options { max_body: 1_000_000 }, large => {
    large.change("POST /claims", open_claim)
  })

  router.read("GET /claims", list_claims)
  router.query("GET /claims/:claim_id", show_claim)
}

data Claim is Json, Row {
  id: Int,
  number: Text,
  address: Text,
  adjuster_id: Int,
  contractor_id: Int,
  opened_at: Moment,
}

data NewClaim is Json { number: Name, address: Name, contractor_id: Int, areas: Areas = [] }
data Opened is Json, Row { id: Int }

fn open_claim(adjuster: Adjuster, edit tx: Tx, new: NewClaim) -> Created<Opened> {
  if not access.is_contractor(edit tx, new.contractor_id) {
    fail bad_field("contractor_id", "must be a contractor's account")
  }

  areas.check_first(new.areas)
  opened = tx.execute_one<Opened>("""
    insert into {adjuster.claims()} (number, address, adjuster_id, contractor_id)
    values ({new.number}, {new.address}, {adjuster.id}, {new.contractor_id})
    on conflict (number) do nothing returning id
    """)
    else fail error.conflict("a claim already has that number", code: "claim_exists")

  areas.save_first(edit tx, adjuster, opened.id, new.areas)
  Created(opened)
}

fn list_claims(caller: SignedIn<Text>, paging: owned.Wanted<100>) -> Page<Claim> {
  db.page<Claim>(access.visible_claims(caller), "id", paging.page())
}

data ClaimView is Json { details: format.Flat<Claim>, areas: List<Area> }

fn show_claim(viewer: Viewer, edit tx: Tx) -> ClaimView {
  ClaimView {
    details: format.Flat(error.found(tx.one<Claim>("select * from {viewer.claims()}"))),
    areas: areas.load(edit tx, viewer),
  }
}
