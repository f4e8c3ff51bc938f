# Adapted Controller Reach

This is an HTTP service, on Postgres, that checks whether a limited range of motion can still play a game.

A rehabilitation lab connects tilt boards and grip sensors to games. Its engineers maintain shared *stages*, which scale, flip, limit, combine or put a threshold on a signal. A therapist wires those into a *setup*, which leads from sensors to game actions, and gives each sensor a *practice range*: how far it can be moved in practice. The service works backward from each action to the movement that it needs. It flags actions that are out of reach and pairs that fire together by accident, and suggests a threshold to change. A setup is a private *draft* until its therapist *publishes* a frozen copy for the lab.

It makes three main promises, and [a later section](#whats-proved-and-whats-only-tested) says how each is checked:
- An action is called reachable only with an example, inside the practice range, that fires it.
- A setup that fires an action at rest can't be published.
- Editing a shared stage never alters a published setup.

## Running it

It needs an empty database on Postgres 14 or later, and listens on 127.0.0.1:8080 unless you set `HOST` or `PORT`.

    stet build
    export ADMIN_TOKEN=$(openssl rand -hex 16)
    DATABASE_URL=postgres://localhost/reach tmp/main &

## A first setup

Once the server is up, these commands add an engineer and a therapist, two stages, and a kart that's steered by tilting. Then they ask for its report.

```sh
api() { curl -s "127.0.0.1:8080$2" -H "Authorization: Bearer $1" ${3:+--json "$3"}; echo; }

api $ADMIN_TOKEN /accounts '{"name": "Eve", "role": "engineer"}'
api $ADMIN_TOKEN /accounts '{"name": "Ann", "role": "therapist"}'
EVE=$(api $ADMIN_TOKEN /accounts/2/token '{}' | cut -d'"' -f4)
ANN=$(api $ADMIN_TOKEN /accounts/3/token '{}' | cut -d'"' -f4)

api $EVE /stages '{"name": "flip", "adjustment": {"kind": "flip"}}'
api $EVE /stages '{"name": "lean", "adjustment": {"kind": "threshold", "level": 15}}'

api $ANN /setups '{
  "name": "kart",
  "sensors": [
    {"name": "tilt", "device": {"low": -90, "high": 90}, "practice": {"low": -10, "high": 25}, "rest": 0}
  ],
  "steps": [
    {"name": "lean_right", "stage": 2, "inputs": ["tilt"]},
    {"name": "flipped", "stage": 1, "inputs": ["tilt"]},
    {"name": "lean_left", "stage": 2, "inputs": ["flipped"]}
  ],
  "actions": [{"name": "right", "signal": "lean_right"}, {"name": "left", "signal": "lean_left"}]
}'
api $ANN /setups/1/report
```

The report says that steering left takes a tilt of -15, which is outside the practice range, and that a threshold of 10 would bring it in:

```json
{"actions": [
  {"name": "right", "verdict": "reachable", "example": {"tilt": 15},
   "needs": {"tilt": {"low": 15, "high": 90}}, "fires_at_rest": false},
  {"name": "left", "verdict": "unreachable", "nearest": {"tilt": -15},
   "needs": {"tilt": {"low": -90, "high": -15}}, "fires_at_rest": false,
   "suggestion": {"step": "lean_left", "from": 15, "to": 10}}
 ],
 "unintended_pairs": [],
 "intended_pairs": [],
 "checked": "…"}
```

Take that suggestion, try the new movement, and publish the setup:

```sh
checked() { api $ANN /setups/1/report | grep -o '"checked":"[^"]*"'; }
api $ANN /setups/1/take "{$(checked)}"
api $ANN /setups/1/trace '{"readings": {"tilt": -10}}'
api $ANN /setups/1/publish "{$(checked)}"
```

`take` gives that step a `level` of its own, in this draft alone, and the shared stage stays as it is. The trace then shows that a tilt of -10 fires `left`:

```json
{"taken": [{"action": "left", "step": "lean_left", "from": 15, "to": 10}], "left": []}
{"signals": {"tilt": -10, "lean_right": 0, "flipped": 10, "lean_left": 1}, "fired": ["left"]}
```

## Tremor

No hand is still, so a sensor may have a `tremor`, from 0 to 100,000,000. The *shake* of some readings is all those on the devices in which each sensor is within its own tremor of them. This grip rests at 40 and wanders by 8, so the shake of rest is 32 to 48, and that has to be inside the practice range.

```sh
api $ANN /setups '{
  "name": "pickup",
  "sensors": [
    {"name": "grip", "device": {"low": 0, "high": 1023}, "practice": {"low": 20, "high": 300}, "rest": 40, "tremor": 8}
  ],
  "steps": [{"name": "item", "stage": 2, "inputs": ["grip"], "level": 45}],
  "actions": [{"name": "item", "signal": "item"}]
}'
api $ANN /setups/2/report
```

The report's one action reads:

```json
{"name": "item", "verdict": "reachable", "example": {"grip": 45},
 "needs": {"grip": {"low": 45, "high": 1023}},
 "fires_at_rest": true, "rest_example": {"grip": 45},
 "hold": {"verdict": "reachable", "example": {"grip": 53}},
 "suggestion": {"step": "item", "from": 45, "to": 49}}
```

A resting hand wanders past 45, so this can't be published, and 49 is the first level that it never gets to. To *hold* an action is to stay where all of the shake fires it, which here takes a grip of 53. That place is inside the practice range, though its shake may go beyond. With a level of 295, the action would be reachable but would flicker even at 300. That doesn't stop publishing, and the suggestion would be 292.

Tremor changes no action's own `verdict`, `example`, `nearest` or `needs`, no pair's verdict or example, and no trace. If no sensor has one, a report has no `hold` or `rest_example`.

## The API

| Route | Who | What |
|-|-|-|
| `POST /accounts`, `POST /accounts/:id/token` | Admins | Add a `therapist`, `engineer` or `admin`, and issue a token, which ends their last one |
| `POST /stages`, `PUT /stages/:id` | Engineers | Add or edit a stage. Drafts follow the edit, and publications don't |
| `GET /stages`, `GET /stages/:id` | Anyone signed in | Read the stages |
| `GET, POST /setups`, `GET, PUT, DELETE /setups/:id` | Therapists | Keep their own drafts |
| `GET /setups/:id/report` | Its therapist | Check a draft |
| `POST /setups/:id/trace` | Its therapist | Show every signal and fired action for some readings. Other sensors are at rest |
| `POST /setups/:id/take` | Its therapist | Take the report's suggestions for actions, or get 409 `changed_since_report`. The body is as for publishing |
| `POST /setups/:id/publish` | Its therapist | Freeze a copy of the draft and its stages, or get 409 `changed_since_report` or `fires_at_rest`. The body, `{"checked": "…"}`, is optional |
| `GET /publications`, `GET /publications/:id`, `GET /publications/:id/report` | Anyone signed in | Read or check a published setup |

A list takes `limit`, and its `next` as `after`. A write, other than issuing a token, can be safely retried with an `Idempotency-Key` header. A malformed body gets 400, and a miswired setup 422, with the name at fault in `field`.

### Stages and setups

| A stage's `kind` | Settings | Output |
|-|-|-|
| `scale` | `percent`, 1 to 10,000 | The input scaled, and rounded toward zero |
| `flip` | | The input's negative |
| `limit` | `low`, `high` | The input, held between the two |
| `combine` | `using`: `sum`, `difference`, `min` or `max` | That of its two inputs. On thresholds, `min` is "and" and `max` is "or" |
| `threshold` | `level` | 1 from that level up, and otherwise 0 |

A *step* is one use of a stage. Its inputs are sensors or earlier steps, and a threshold step may have its own `level` in place of its stage's. An action fires while its signal is above zero. List actions that are meant to fire together in the setup, as in `"intended_pairs": [["left", "jump"]]`. A setup has up to 16 sensors, 128 steps and 24 actions, and readings lie within ±100,000,000.

### Reports

| In a report | Means |
|-|-|
| `verdict` | `reachable` or `unreachable` inside the practice range, or `undecided` if the search [ran out of work](#whats-always-decided) |
| `example` | The smallest movement from rest that was found to fire it |
| `nearest` | For an unreachable action, the readings closest to the practice range that were found to fire it |
| `needs` | Spans that sensors have to be in, though that may not be enough. It's left out if working backward shows that nothing on the devices fires it |
| `fires_at_rest` | Some readings in the shake of rest fire it, or the search couldn't rule that out. Publishing is refused just if an action has this |
| `rest_example` | With a tremor, the nearest such readings to rest that were found. It's left out if the search couldn't tell |
| `hold` | If any sensor has a tremor, a `verdict` on whether the action can be held, and if so an `example` of where: the smallest movement from rest that was found |
| `unintended_pairs` | Each unlisted pair that can fire together (`reachable`), or might (`undecided`) |
| `intended_pairs` | Each listed pair, once, with its `verdict`, and an `example` if it can fire together |
| `suggestion` | One threshold's new level, if one was found that mends the flaw, costs no action, hold or intended pair, and makes nothing newly fire at rest. An action gets one if it fires at rest, is unreachable or can't be held, and is then quiet at rest and can be held |
| `checked` | A short text that stands for the design and the stage versions that the report was made from. Only a draft's report has one |

Sensors are taken to move independently. So on a board whose cells share one person's weight, an example may be a movement that nobody can make.

### Taking suggestions

`take` goes through the actions' suggestions in the report's order, lists each in `taken` or `left`, and publishes nothing. It moves each step once at most. If a suggestion's step has already been moved, it counts as taken when the level is the same, even if its own action isn't mended, and otherwise goes in `left`. Any other goes in `left` if it can't be shown to be safe and to mend its action beside those already taken.

Read the next report even if `left` is empty, since the new levels may also let two actions fire together. A pair's suggestion is yours to weigh, and to take by putting the setup again with that `level`.

### Acting on the report that you read

Send the report's `checked` to be sure of taking or publishing what you read. If the design or one of its stages has changed since, you get 409 `changed_since_report`, and nothing is saved. Taking a level is such a change, so read the report again before you publish. With `{}` or no body, both go by the draft and its stages as they are now.

## What's always decided

A *dead zone* is two steps: a signal's `limit`, and the signal's `difference` from that. Take an action that's a threshold on any of these:
- a dead zone on one sensor, or on the difference of two
- the `max` or `min` of two sensors' dead zones
- the difference between a sensor and its `max` or `min` with another

Whatever its ranges and tremors, and whatever else the setup has, the action, its hold and firing at rest are decided, and their examples are the smallest. That goes for any *one-way* action: one in which no signal is wired both to help and to hinder, other than within a dead zone or that last difference.

Other actions take a search. They include a band, a lean or a stick that fires in either direction, and two leans that pull one sensor opposite ways. So does a pair whose actions pull a signal opposite ways, even if each is one-way. A report has a few seconds of work for all its searches. That can run out where sensors with thousands of readings go through a dead zone or that last difference, or are scaled and then combined, where dozens of sums have to hold at once, or where any of several leans will do and the tremor is large. Then:
- An action, a hold or a pair may be `undecided`.
- A quiet action may be taken to fire at rest. It has no `rest_example`, and its setup can't be published.
- An example may be far larger than it has to be, or a suggestion may be missing or too large, and the report doesn't say so.

## What's proved, and what's only tested

The proofs hold for every setup and every reading. They speak of a setup as its therapist wrote it: `Assembly.value` in src/designs.stet says what its sensors and steps mean, and `Report.is_true_of` in src/reports.stet says what makes a report true.

### The main promises

1. **Reachable comes with an example.** It has a reading for each sensor, is inside the practice range, and fires the action, or both of the pair. For a hold, its whole shake fires the action. This is checked on every call, and it's proved that the check is right.
2. **Unreachable means that no such example exists,** and every unintended pair that can fire together is listed. This is proved.
3. **A setup that fires an action anywhere in the shake of rest is never published.** This is proved, and so is that publishing's check refuses a setup exactly when its report says that an action fires at rest.
4. **A publication never changes.** The database refuses to change or delete one, or to delete a stage. That a publication and its report ignore later edits is tested.
5. **A suggestion mends its flaw and does no harm.** It costs no reachable action, hold or intended pair, and makes no action newly fire at rest. That goes for all the levels of one `take` together too. A suggestion that parts a pair makes no new unintended pair, though one for an action may. This is checked on every call, and it's proved that the checks are right.

### The finer points

**Wiring.** It's proved that each sensor and step gets the value that the design says. A setup is refused if its names, stages and inputs don't fit together, and otherwise only as `too_large`.

**Reports.** It's proved that a report is about the draft or publication that was loaded. It has each action, in order, and has holds just if some sensor has a tremor. Its `intended_pairs` are just the listed pairs, and it never calls one of those unintended. All readings on the devices that fire an action are inside its `needs`. `fires_at_rest` is true of every action that fires in the shake of rest, and with no tremor, of no other.

**Other examples and suggestions.** It's checked on every call that a `nearest` is on the devices, that a `rest_example` is in the shake of rest, and that each fires its action. A suggestion names a threshold step and its present level, and an action's is checked to leave it reachable, quiet at rest and, with a tremor, able to be held.

**Taking.** It's proved that `take` lists just the report's suggestions for actions, changes only the levels in `taken`, and goes by the draft as it is in the transaction that saves. It's checked on every call that the result isn't `too_large`, and that the first action taken for each step ends up mended in that way. That `take` refuses a draft that's already `too_large` is only tested.

**`checked`.** It's proved that this is the fingerprint of the copy that was reported on, and that publishing and `take` accept only a copy with the fingerprint that they're given. Publishing passes on to be saved the very copy that it checked. That a change alters the fingerprint is only tested: it's 128 bits of the SHA-256 of the design and its stages.

### Only tested

The proofs show that an answer is true, and not that you get one. They'd allow a report that left everything `undecided` and suggested nothing, a `take` that left every suggestion, and, with a tremor, a report that took every action to fire at rest. They don't rule out an overflow or another panic. They begin with the setup as it was loaded, and end before the reply is written as JSON. Tests cover these:

- **The answers are the best ones.** A model tries every reading and every level of small random setups. The search has to decide each question, give the smallest examples and the closest `nearest`, and suggest the least change whenever one helps. `take` has to leave only what it must. Examples show that `needs` are narrow, and which setups are `too_large`.
- **Large sensors are decided.** Random controllers of the three kinds above, of up to 24 bits, get exact answers with an action's share of a crowded report's work. Leans and bands on 24-bit balance boards are compared with answers worked out by hand.
- **One part of a setup doesn't spoil another.** What doesn't feed an action changes nothing about its search at rest. Tremor changes no verdict or example of an action or a pair, even where the work runs out. A suggestion isn't lost to many easy actions, or to an undecided one that's meant to fire with the rest.
- **A hard setup fits in a request.** The search for a hold keeps to its memory and its work, and test/largest.py runs the largest setups through the built server.
- **The server does its part.** Tests call it for the JSON, saving and loading, traces, retries, and edits that race with publishing or a `take`. They also check who may do what, and that no reply to another therapist or an engineer depends on what's in a draft.

## The code

`stet test` runs the tests, and `stet prove` proves the claims. NOTES.md has the rules that must always hold. Each row of this table builds on those above it.

| In src/ | What it does |
|-|-|
| `names`, `adjustments`, `spans`, `sensors` | Say what a stage does to a value or a span of values, and what a sensor is |
| `circuits`, with its parts in circuits/ | Wires gates together, copies them, runs them, and says what the claims about them mean |
| `designs` | Turns a therapist's setup into a circuit |
| `budgets`, `shares` | Limit a search's work, and share a report's work among its questions |
| `sums`, `narrowing`, `trends`, `search` | Find readings that fire some actions, by one corner or by splitting |
| `gaps`, `probes`, `walls`, `splits`, `targets`, `holds` | Find where an action can be held |
| `closest`, `reach`, `stretching`, `resting` | Find the smallest examples, an action's `needs` and `nearest`, and whether it fires at rest |
| `advice` | Suggests a threshold to change |
| `findings`, `reports`, `taking` | Ask all of a setup's questions, write its report, and take its suggestions |
| `database`, `access` | Have the tables, and say who may reach which rows |
| `accounts`, `stages`, `setups`, `publications`, `main` | Serve the routes |

The longer lemmas are in src/proofs/. A module's tests are beside it, in a .tests file. They build their setups with bench.tests, and model.tests has the slow model. The tests that call the server are in src/scenes/, with a file for each subject, and their helpers are in main.tests.
