// The lab's shared stages, which engineers maintain. Drafts refer to them, so none is ever deleted.
import error
import json { Json }
import sql { Row }
import server/db { Page, Tx }
import server/http { Created, SignedIn }
import server/owned
import server/row
import server/row_ids { Id }
import server/verbs { Verbs }
import ./access { Engineer, Stages }
import ./adjustments { Adjustment }
import ./designs { Stage }
import ./names { Name }

pub fn add_routes(edit router: http.Router<Text>) {
  router.read("GET /stages", list_stages)
  router.query("GET /stages/:id", show_stage)
  router.change("POST /stages", add_stage)
  router.change("PUT /stages/:id", edit_stage)
}

data StageInput is Json { name: Name, adjustment: Adjustment }

data StageRow is Json, Row {
  id: Id<Stages>,
  name: Name,
  version: Int,
  adjustment: json.AsText<Adjustment>,
}

fn list_stages(_: SignedIn<Text>, paging: owned.Wanted<100>) -> Page<StageRow> {
  db.page<StageRow>(access.stages(), "id", paging.page())
}

fn show_stage(_: SignedIn<Text>, edit tx: Tx, id: Int) -> StageRow {
  error.found(tx.find<StageRow>(access.stages(), id))
}

// If the name is taken, the unique key refuses the row, and the reply is a 409.
fn add_stage(engineer: Engineer, edit tx: Tx, new: StageInput) -> Created<StageRow> {
  Created(row.required(tx.execute_one<StageRow>("""
    insert into {engineer.stages()} (name, adjustment)
    values ({new.name}, {json.AsText(new.adjustment)}) returning *
    """)))
}

// A stage keeps its kind, since drafts have wired it up as one of that kind.
fn edit_stage(engineer: Engineer, edit tx: Tx, id: Int, new: StageInput) -> StageRow {
  stage = error.found(tx.find<StageRow>(access.stages(), id))
  if new.adjustment.kind() != stage.adjustment.value.kind() {
    fail error.conflict("A stage can't change its kind. Add a new stage.", code: "kind_is_fixed")
  }

  row.required(tx.execute_one<StageRow>("""
    update {engineer.stages()}
    set name = {new.name}, adjustment = {json.AsText(new.adjustment)}, version = version + 1
    where id = {id} returning *
    """))
}

// Leaves out any id that isn't a stage's.
pub fn find_all(edit tx: Tx, ids: [Int]) -> List<Stage> {
  rows = tx.all<StageRow>("select * from {access.stages()} where id = any({ids}) order by id")
  rows.map(stage => Stage {
    id: stage.id.value,
    name: stage.name,
    version: stage.version,
    adjustment: stage.adjustment.value,
  })
}
