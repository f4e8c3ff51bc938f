// Published setups, which everyone in the lab may read. Each holds its own copy of its design and
// its stages, and the database refuses to change or delete one.
import error
import json { Json }
import sql { Row }
import server/db { Page, Tx }
import server/http { Created, SignedIn }
import server/owned
import server/row
import server/row_ids { Id }
import server/verbs { Verbs }
import ./access { Publications, Therapist }
import ./designs { Assembly }
import ./reports { Report }
import ./resting
import ./setups { Approval }

pub fn add_routes(edit router: http.Router<Text>) {
  // Searching the shake of rest can take half a second, and a change can't use `compute`.
  router.with(http.Options { cpu: 5s }, slow => slow.change("POST /setups/:id/publish", publish))
  router.read("GET /publications", list_publications)
  router.read("GET /publications/:id", find_publication)
  router.with(http.Options { slow: :finish }, slow => {
    slow.read("GET /publications/:id/report", report_on_publication)
  })
}

data Publication is Json, Row {
  id: Id<Publications>,
  setup_id: Int,
  published_at: Moment,
  assembly: json.AsText<Assembly>,
}

Publication is row_ids.Searchable { skip assembly }

// What's saved is the copy that was checked, so an engineer's edit can't come between the two.
fn publish(
  therapist: Therapist,
  edit tx: Tx,
  id: Int,
  body: http.Body,
  approval: http.Later<Approval>,
) -> Created<Publication> {
  claim before save(_, _, setup_id, saved) {
    setup_id == id and setups.load(_, _, id) returned saved
  }

  claim before save(_, _, _, saved) {
    body.bytes.is_empty() or any http.Later<Approval>.read(_) returned given {
      given.checked is none or given.checked == saved.fingerprint()
    }
  }

  assembly = setups.load(therapist, edit tx, id)
  Approval.sent(body, approval).confirm(assembly)
  check_quiet(assembly)
  Created(save(therapist, edit tx, id, assembly))
}

fn check_quiet(assembly: Assembly) {
  claim if succeeds { assembly.is_quiet_at_rest() }
  claim if assembly.wire() returns _ and not assembly.design.has_tremor() {
    succeeds == assembly.is_quiet_at_rest()
  }

  claim if reports.report_on(assembly) returns report { succeeds == report.is_quiet_at_rest() }

  rig = assembly.wire() catch e { fail setups.refusal(e) }
  for action in rig.actions {
    if resting.may_fire(rig.circuit, action) {
      fail error.with_field(error.conflict("fires at rest", code: "fires_at_rest"), action.name)
    }
  }
}

fn save(therapist: Therapist, edit tx: Tx, setup_id: Int, assembly: Assembly) -> Publication {
  proved require assembly.is_quiet_at_rest()

  row.required(tx.execute_one<Publication>("""
    insert into {therapist.publications()} (setup_id, assembly)
    values ({setup_id}, {json.AsText(assembly)}) returning *
    """))
}

fn list_publications(_: SignedIn<Text>, paging: owned.Wanted<100>) -> Page<Publication> {
  db.page<Publication>(access.publications(), "id", paging.page())
}

fn find_publication(_: SignedIn<Text>, id: Int) -> Publication {
  error.found(db.find<Publication>(access.publications(), id))
}

fn report_on_publication(caller: SignedIn<Text>, request: http.Request, id: Int) -> Report {
  claim if succeeds {
    any frozen_copy(_, asked) returned frozen { asked == id and result.is_true_of(frozen) }
  }

  assembly = frozen_copy(caller, id)
  request.compute(() => reports.report_on(assembly) catch _ {
    panic("it was wired when it was published")
  })
}

fn frozen_copy(caller: SignedIn<Text>, id: Int) -> Assembly {
  find_publication(caller, id).assembly.value
}
