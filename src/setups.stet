// A therapist's drafts. A draft holds only the ids of its stages, so it follows their edits.
import error
import format { Flat }
import json { Json }
import sql { Row }
import server/db { Page, Tx }
import server/http { Created }
import server/owned
import server/row
import server/row_ids { Id }
import server/verbs { Verbs }
import ./access { Setups, Therapist }
import ./designs { Assembly, Design, Miswired, Rig }
import ./names { Name }
import ./reports { Report }
import ./stages
import ./taking { Move, Taking }

pub fn add_routes(edit router: http.Router<Text>) {
  router.read("GET /setups", list_setups)
  router.query("GET /setups/:id", find_setup)
  router.change("POST /setups", add_setup)
  router.change("PUT /setups/:id", edit_setup)
  router.change("DELETE /setups/:id", delete_setup)
  router.query("POST /setups/:id/trace", trace_setup)
  router.with(http.Options { slow: :finish }, slow => {
    slow.read("GET /setups/:id/report", report_on_setup)
  })

  // This limit is for `save_taking`, in the rare case that it has to search.
  router.with(http.Options { cpu: 20s }, slow => {
    slow.change_after("POST /setups/:id/take", plan_taking, save_taking)
  })
}

data Setup is Json, Row { id: Id<Setups>, design: json.AsText<Design> }
Setup is row_ids.Searchable { skip design }

fn list_setups(therapist: Therapist, paging: owned.Wanted<100>) -> Page<Setup> {
  db.page<Setup>(therapist.setups(), "id", paging.page())
}

fn find_setup(therapist: Therapist, edit tx: Tx, id: Int) -> Setup {
  error.found(tx.find<Setup>(therapist.setups(), id))
}

fn add_setup(therapist: Therapist, edit tx: Tx, design: Design) -> Created<Setup> {
  _ = wire(assemble(edit tx, design))
  Created(
    row.required(
      tx.execute_one<Setup>(
        "insert into {therapist.setups()} (design) values ({json.AsText(design)}) returning *"
      )
    )
  )
}

fn edit_setup(therapist: Therapist, edit tx: Tx, id: Int, design: Design) -> Setup {
  _ = wire(assemble(edit tx, design))
  save_design(therapist, edit tx, id, design)
}

fn save_design(therapist: Therapist, edit tx: Tx, id: Int, design: Design) -> Setup {
  error.found(
    tx.execute_one<Setup>(
      "update {therapist.setups()} set design = {json.AsText(design)} where id = {id} returning *"
    )
  )
}

fn delete_setup(therapist: Therapist, edit tx: Tx, id: Int) {
  tx.must_change("delete from {therapist.setups()} where id = {id}")
}

data Movement is Json { readings: Map<Text, Int> }
data Trace is Json { signals: Map<Text, Int>, fired: List<Name> }

// Follows one movement through the draft. A sensor that it leaves out is at rest.
fn trace_setup(therapist: Therapist, edit tx: Tx, id: Int, movement: Movement) -> Trace {
  rig = wire(load(therapist, edit tx, id))
  var readings = rig.circuit.rest()
  for name, reading in movement.readings {
    at = rig.circuit.sensors.find_where(sensor => sensor.name == name)
      else fail unprocessable(name, "isn't a sensor", "unknown_sensor")
    device = rig.circuit.sensors[at].device
    if reading < device.low or reading > device.high {
      fail unprocessable(name, "reads only {device.low} to {device.high}", "out_of_range")
    }

    readings[at] = reading
  }

  values = rig.circuit.run(readings)
  Trace {
    signals: Map.of_pairs(rig.signals.map((name, signal) => (name, values[signal]))),
    fired: rig.fired(readings),
  }
}

// Publishing takes `checked`, to be sure that it saves what was reported on.
data DraftReport is Json { report: Flat<Report>, checked: Text }

spec fn DraftReport.is_true_of(self, draft: Assembly) -> Bool {
  @report.value.is_true_of(draft) and @checked == draft.fingerprint()
}

// The search can take seconds, so it runs after the snapshot has given up its connection.
fn report_on_setup(therapist: Therapist, request: http.Request, id: Int) -> DraftReport {
  claim if succeeds {
    any load(_, _, asked) returned draft { asked == id and result.is_true_of(draft) }
  }

  assembly = db.snapshot(tx => load(therapist, edit tx, id))
  report = request.compute(() => draft_report(assembly))
  prove report.is_true_of(assembly)
  prove any load(_, _, asked) returned draft { asked == id and identical(draft, assembly) }
  report
}

fn draft_report(draft: Assembly) -> DraftReport {
  claim if succeeds { result.is_true_of(draft) }

  report = reports.report_on(draft) catch e { fail refusal(e) }
  DraftReport { report: Flat(report), checked: draft.fingerprint() }
}

// `checked` is from the draft's report. A null is refused, so that it can't skip the check.
pub data Approval { checked: Text? }
pub Approval is Json { null_is_none = false }

// The body is optional.
pub fn Approval.sent(body: http.Body, approval: http.Later<Approval>) -> Approval {
  if body.bytes.is_empty() { Approval { checked: none } } else { approval.read() }
}

pub fn Approval.confirm(self, draft: Assembly) {
  if @checked is some(checked) and checked != draft.fingerprint() {
    fail error.conflict(
      "The draft or its stages have changed. Read its report again.",
      code: "changed_since_report",
    )
  }
}

// What to save, if the draft is still as it was read.
type Plan { id: Int, approval: Approval, draft: Assembly, taking: Taking }
  claim if taking.take_suggestions(@draft) returns made { made == @taking }

// The id isn't shown. It keeps a repeat from showing the draft's names once that's deleted.
data Taken { id: Id<Setups>?, taken: List<Move>, left: List<Move> }
Taken is Json { skip id }

Taken is row_ids.Searchable {
  skip taken
  skip left
}

// As for a report, the search runs outside any transaction. It starts again if the draft is edited
// meanwhile.
fn plan_taking(
  therapist: Therapist,
  take _key: http.CallKey,
  request: http.Request,
  id: Int,
  body: http.Body,
  later: http.Later<Approval>,
) -> Plan {
  claim if succeeds { result.id == id }
  claim if succeeds {
    body.bytes.is_empty() or http.Later<Approval>.read(_) returned result.approval
  }

  var draft = db.snapshot(tx => load(therapist, edit tx, id))
  approval = Approval.sent(body, later)
  loop {
    approval.confirm(draft)
    plan = Plan { id, approval, draft, taking: request.compute(() => take_from(draft)) }
    draft = db.snapshot(tx => load(therapist, edit tx, id))
    if draft == plan.draft { return plan }
  }
}

fn save_taking(therapist: Therapist, edit tx: Tx, plan: Plan) -> Taken {
  claim before save_design(_, _, id, saved) {
    id == plan.id and any load(_, _, asked) returned draft {
      asked == id and if taking.take_suggestions(draft) returns made { saved == made.draft.design }
    }
  }

  claim if succeeds {
    any load(_, _, asked) returned draft {
      asked == plan.id
        and (plan.approval.checked is none or plan.approval.checked == draft.fingerprint())
        and if taking.take_suggestions(draft) returns made {
          result.taken == made.taken
            and result.left == made.left
            and (made.taken.is_empty() or save_design(_, _, plan.id, made.draft.design) returned _)
        }
    }
  }

  draft = load(therapist, edit tx, plan.id)
  plan.approval.confirm(draft)
  outcome = if draft == plan.draft {
    plan.taking
  } else {
    // An edit came just after the plan, so search again. A change can't use `compute`, and the
    // database would end this one if a long search left it idle for three seconds.
    _ = tx.one<Text>("select set_config('idle_in_transaction_session_timeout', '20s', true)")
    take_from(draft)
  }

  if not outcome.taken.is_empty() {
    _ = save_design(therapist, edit tx, plan.id, outcome.draft.design)
  }

  Taken { id: Id(plan.id), taken: outcome.taken, left: outcome.left }
}

fn take_from(draft: Assembly) -> Taking {
  taking.take_suggestions(draft) catch e { fail refusal(e) }
}

// Returns a draft, with its stages as they are now.
pub fn load(therapist: Therapist, edit tx: Tx, id: Int) -> Assembly {
  setup = find_setup(therapist, edit tx, id)
  assemble(edit tx, setup.design.value)
}

fn assemble(edit tx: Tx, design: Design) -> Assembly {
  Assembly { design, stages: stages.find_all(edit tx, design.steps.map(step => step.stage)) }
}

pub fn wire(assembly: Assembly) -> Rig {
  assembly.wire() catch e { fail refusal(e) }
}

pub fn refusal(miswired: Miswired) -> error.Error {
  unprocessable(miswired.name, "{miswired.mistake.sentence}", "{miswired.mistake}")
}

fn unprocessable(name: Str, take reason: error.Sentence, code: error.Sentence) -> error.Error {
  error.with_field(error.new(422, reason, code), name)
}
