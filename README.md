# Adapted Controller Reach

An HTTP service, on Postgres, that checks whether a limited range of motion can still play a game. Engineers maintain shared stages. Therapists wire them from tilt boards and grip sensors to game actions, and give each sensor a practice range. The service works backward from each action to the movement that it needs, flags unreachable actions and unintended pairs, and suggests a threshold to change.

## Running it

It needs an empty database on Postgres 14 or later, and listens on 127.0.0.1:8080 unless you set `HOST` or `PORT`.

    stet build
    export ADMIN_TOKEN=$(openssl rand -hex 16)
    DATABASE_URL=postgres://localhost/reach tmp/main &

## A first setup

```sh
api() { curl -s "127.0.0.1:8080$2" -H "Authorization: Bearer $1" ${3:+--json "$3"}; echo; }

api $ADMIN_TOKEN /accounts '{"name": "Eve", "role": "engineer"}'
api $ADMIN_TOKEN /accounts '{"name": "Ann", "role": "therapist"}'
EVE=$(api $ADMIN_TOKEN /accounts/2/token '{}' | cut -d'"' -f4)
ANN=$(api $ADMIN_TOKEN /accounts/3/token '{}' | cut -d'"' -f4)

api $EVE /stages '{"name": "flip", "adjustment": {"kind": "flip"}}'
api $EVE /stages '{"name": "lean", "adjustment": {"kind": "threshold", "level": 15}}'

api $ANN /setups '{
  "name": "kart",
  "sensors": [
    {"name": "tilt", "device": {"low": -90, "high": 90}, "practice": {"low": -10, "high": 25}, "rest": 0}
  ],
  "steps": [
    {"name": "lean_right", "stage": 2, "inputs": ["tilt"]},
    {"name": "flipped", "stage": 1, "inputs": ["tilt"]},
    {"name": "lean_left", "stage": 2, "inputs": ["flipped"]}
  ],
  "actions": [{"name": "right", "signal": "lean_right"}, {"name": "left", "signal": "lean_left"}]
}'
api $ANN /setups/1/report
api $ANN /setups/1/trace '{"readings": {"tilt": 15}}'

checked() { api $ANN /setups/1/report | grep -o '"checked":"[^"]*"'; }
api $ANN /setups/1/take "{$(checked)}"
api $ANN /setups/1/publish "{$(checked)}"
```

The first report says that steering left takes a tilt of -15, and that a threshold of 10 would bring it into range:

```json
{"actions": [
  {"name": "right", "verdict": "reachable", "example": {"tilt": 15},
   "needs": {"tilt": {"low": 15, "high": 90}}, "fires_at_rest": false},
  {"name": "left", "verdict": "unreachable", "nearest": {"tilt": -15},
   "needs": {"tilt": {"low": -90, "high": -15}}, "fires_at_rest": false,
   "suggestion": {"step": "lean_left", "from": 15, "to": 10}}
 ],
 "unintended_pairs": [],
 "intended_pairs": [],
 "checked": "…"}
```

`take` gives that step `"level": 10`, in this draft. The shared stage stays as it is, and nothing is published.

```json
{"taken": [{"action": "left", "step": "lean_left", "from": 15, "to": 10}], "left": []}
```

It goes through the actions' suggestions in the report's order, and moves each step once at most. If a suggestion's step has already been moved, it counts as taken when the level is the same, even if its own action isn't mended, and otherwise goes in `left`. Any other goes in `left` if it can't be shown to be safe and to mend its action beside those already taken. Read the next report even if `left` is empty, since the new levels may also let two actions fire together. A pair's suggestion is yours to weigh, and to take by putting the setup again with that `level`.

Send the report's `checked`, as above, to be sure of taking or publishing what you read. If the design or one of its stages has changed since, you get 409 `changed_since_report`, and nothing is saved. Taking a level is such a change, so read the report again before you publish. With `{}` or no body, both go by the draft as it is now.

## Tremor

No hand is still, so a sensor may have a `tremor`, from 0 to 100,000,000. The *shake* of some readings is all those on the devices in which each sensor is within its own tremor of them. This grip rests at 40 and wanders by 8, so the shake of rest is 32 to 48, and that has to be inside the practice range.

```sh
api $ANN /setups '{
  "name": "pickup",
  "sensors": [
    {"name": "grip", "device": {"low": 0, "high": 1023}, "practice": {"low": 20, "high": 300}, "rest": 40, "tremor": 8}
  ],
  "steps": [{"name": "item", "stage": 2, "inputs": ["grip"], "level": 45}],
  "actions": [{"name": "item", "signal": "item"}]
}'
api $ANN /setups/2/report
```

```json
{"name": "item", "verdict": "reachable", "example": {"grip": 45},
 "needs": {"grip": {"low": 45, "high": 1023}},
 "fires_at_rest": true, "rest_example": {"grip": 45},
 "hold": {"verdict": "reachable", "example": {"grip": 53}},
 "suggestion": {"step": "item", "from": 45, "to": 49}}
```

A resting hand wanders past 45, so this can't be published, and 49 is the first level that it never gets to. To *hold* an action is to stay where all of the shake fires it, which here takes a grip of 53. That place is inside the practice range, though its shake may go beyond. With a level of 295, the action would be reachable but would flicker even at 300. That doesn't stop publishing, and the suggestion would be 292.

Tremor changes no action's own `verdict`, `example`, `nearest` or `needs`, no pair's verdict or example, and no trace. If no sensor has one, a report has no `hold` or `rest_example`.

## The API

| Route | Who | What |
|-|-|-|
| `POST /accounts`, `POST /accounts/:id/token` | Admins | Add a `therapist`, `engineer` or `admin`, and issue a token, which ends their last one |
| `POST /stages`, `PUT /stages/:id` | Engineers | Add or edit a stage. Drafts follow the edit, and publications don't |
| `GET /stages`, `GET /stages/:id` | Anyone signed in | Read the stages |
| `GET, POST /setups`, `GET, PUT, DELETE /setups/:id` | Therapists | Keep their own drafts |
| `GET /setups/:id/report` | Its therapist | Check a draft |
| `POST /setups/:id/trace` | Its therapist | Show every signal and fired action for some readings. Other sensors are at rest |
| `POST /setups/:id/take` | Its therapist | Take the report's suggestions for actions, or get 409 `changed_since_report`. The body is as for publishing |
| `POST /setups/:id/publish` | Its therapist | Freeze a copy of the draft and its stages, or get 409 `changed_since_report` or `fires_at_rest`. The body, `{"checked": "…"}`, is optional |
| `GET /publications`, `GET /publications/:id`, `GET /publications/:id/report` | Anyone signed in | Read or check a published setup |

A list takes `limit`, and its `next` as `after`. A write, other than issuing a token, can be safely retried with an `Idempotency-Key` header. A malformed body gets 400, and a miswired setup 422, with the name at fault in `field`.

| A stage's `kind` | Settings | Output |
|-|-|-|
| `scale` | `percent`, 1 to 10,000 | The input scaled, and rounded toward zero |
| `flip` | | The input's negative |
| `limit` | `low`, `high` | The input, held between the two |
| `combine` | `using`: `sum`, `difference`, `min` or `max` | That of its two inputs. On thresholds, `min` is "and" and `max` is "or" |
| `threshold` | `level` | 1 from that level up, and otherwise 0 |

A step's inputs are sensors or earlier steps, and an action fires while its signal is above zero. List actions that are meant to fire together in the setup, as in `"intended_pairs": [["left", "jump"]]`. A setup has up to 16 sensors, 128 steps and 24 actions, and readings lie within ±100,000,000.

| In a report | Means |
|-|-|
| `verdict` | `reachable` or `unreachable` inside the practice range, or `undecided` if the search [ran out of work](#whats-always-decided) |
| `example` | The smallest movement from rest that was found to fire it |
| `nearest` | For an unreachable action, the readings closest to the practice range that were found to fire it |
| `needs` | Spans that sensors have to be in, though that may not be enough. It's left out if working backward shows that nothing on the devices fires it |
| `fires_at_rest` | Some readings in the shake of rest fire it, or the search couldn't rule that out. Publishing is refused just if an action has this |
| `rest_example` | With a tremor, the nearest such readings to rest that were found. It's left out if the search couldn't tell |
| `hold` | With a tremor, a `verdict` on whether the action can be held, and if so an `example` of where: the smallest movement from rest that was found |
| `unintended_pairs` | Each unlisted pair that can fire together (`reachable`), or might (`undecided`) |
| `intended_pairs` | Each listed pair, once, with its `verdict`, and an `example` if it can fire together |
| `suggestion` | One threshold's new level, if one was found that mends the flaw, costs no action, hold or intended pair, and makes nothing newly fire at rest. An action gets one if it fires at rest, is unreachable or can't be held, and is then quiet at rest and can be held |
| `checked` | A short text that stands for the design and the stage versions that the report was made from. Only a draft's report has one |

Sensors are taken to move independently. So on a board whose cells share one person's weight, an example may be a movement that nobody can make.

## What's always decided

A *dead zone* is two steps: a signal's `limit`, and the signal's `difference` from that. Take an action that's a threshold on any of these:
- a dead zone on one sensor, or on the difference of two
- the `max` or `min` of two sensors' dead zones
- the difference between a sensor and its `max` or `min` with another

Whatever its ranges and tremors, and whatever else the setup has, the action, its hold and firing at rest are decided, and their examples are the smallest. That goes for any *one-way* action: one in which no signal is wired both to help and to hinder, other than within a dead zone or that last difference.

Other actions take a search. They include a band, a lean or a stick that fires in either direction, and two leans that pull one sensor opposite ways. So does a pair whose actions pull a signal opposite ways, even if each is one-way. A report has a few seconds of work for all its searches. That can run out where sensors with thousands of readings go through a dead zone or that last difference, or are scaled and then combined, where dozens of sums have to hold at once, or where any of several leans will do and the tremor is large. Then:
- An action, a hold or a pair may be `undecided`.
- A quiet action may be taken to fire at rest. It has no `rest_example`, and its setup can't be published.
- An example may be far larger than it has to be, or a suggestion may be missing or too large, and the report doesn't say so.

## What's proved, and what isn't

The claims speak of a setup as its therapist wrote it: named sensors and steps, their stages, and any levels of their own. `Assembly.value` in src/designs.stet says what those mean, and `Report.is_true_of` in src/reports.stet says what makes a report true.

They show that an answer is true, and not that you get one. An overflow or another panic isn't ruled out, and that a hard setup fits in a request is only tested.

**Proved,** for every setup and every reading:
- The wiring gives each sensor and step the value that the design says, even where two steps share a signal. It refuses any setup whose names, stages and inputs don't fit together, and refuses no other, except as `too_large`.
- A report has each action, in order. It calls one unreachable only if no whole-number readings in the practice range fire it.
- A report says that an action fires at rest if any readings in the shake of rest fire it. With no tremor, it says so only then.
- Each action has a `hold` just if some sensor has a tremor. A hold is called unreachable only if there are no readings in the practice range whose whole shake fires the action.
- A report lists every pair that can fire together in the practice range and isn't listed as intended, in either order. It never calls an intended pair unintended.
- A report's `intended_pairs` has every listed pair and no other. It calls one unreachable only if no readings in the practice range fire both.
- All readings on the devices that fire an action are inside its `needs`.
- A setup that fires an action anywhere in the shake of rest is never published. Publishing's check for that refuses a setup exactly when its report says that an action fires at rest. The copy that's checked is the one that's passed on to be saved.
- Each of the two report routes reports on the draft or publication that it loaded.
- A draft's `checked` is the fingerprint of the copy that its report is about. If publishing is given a `checked`, it saves only a copy with that fingerprint. That a change alters the fingerprint is only tested: it's 128 bits of the SHA-256 of the design and its stages.
- `take` lists each of the report's suggestions for actions in `taken` or `left`, and no other. It gives the steps in `taken` those levels, and changes nothing else in the design.
- What `take` saves and replies is made from the draft as it is in the transaction that saves. That it refuses a draft that's already `too_large` is only tested.
- If `take` is given a `checked`, it succeeds only if the draft has that fingerprint.

**Checked on every call,** and it's proved that the checks are right and hold of what the report says:
- An action or a pair is called reachable only with an example, which has a reading for each sensor, is inside the practice range, and fires it.
- A `nearest` is on the devices, and fires its action.
- A `rest_example` is in the shake of rest, and fires its action.
- A hold is called reachable only with an example that's inside the practice range, and whose whole shake fires the action.
- A suggestion names a threshold step and its present level. With the new level in that step, the flaw is mended, every reachable action stays reachable, every intended pair that could fire together still can, and no action that was quiet in the shake of rest fires there. An action's suggestion leaves it reachable and quiet at rest. With a tremor, that action can be held too, and so can every action that could be before. One that parts an unintended pair makes no new unintended pair.
- The levels that a `take` gives, all together, cost no reachable action, hold or intended pair, make no action newly fire at rest, and leave a draft that isn't `too_large`. They may make new unintended pairs.
- The first action in `taken` for each step ends up reachable, quiet at rest and, with a tremor, able to be held. A later one for the same step may not.

**Checked by the database:** a publication can't be changed or deleted, and a stage can't be deleted.

The proofs begin with the setup as it was loaded, and end at the report before it's written as JSON. They would allow a report that left everything `undecided`, and suggested nothing, or a `take` that left every suggestion. With a tremor, they'd allow one that took every action to fire at rest.

**Only tested:**
- Against a model that tries every reading and every level of small random setups: that the search decides, that an example is the smallest, that a `nearest` is found and is closest to the practice range, that neither moves a sensor further than it must, that pairs are listed once and in order, and that a suggestion is found when there is one, and is the least change. With tremor, also that rest and holds are decided, and that their examples are the smallest.
- Against that model: that `take` lists each suggestion once and in the report's order, and leaves only the suggestions that it has to.
- On random controllers of the three kinds above, of up to 24 bits, with an action's share of a crowded report's work: that the action, its hold and rest are decided, and that each example is the smallest.
- On random hard holds: that the search keeps within a request's memory, and stops when its work runs out.
- On random setups: that sensors, steps and actions that don't feed an action change nothing about its search at rest.
- On random setups, with little work to spend, and on the largest: that tremor changes no verdict or example of an action or a pair.
- On random 24-bit balance boards, against answers worked out by hand: that two leans are decided, and that a diagonal gets a suggestion at or near the least change. With tremors of any size up to millions, that a hold is decided for a band on a grip, one or two bands on a lean, a diagonal and a lean either way.
- On random setups: that a suggestion isn't lost to many easy actions, or to an undecided one that's meant to fire with the rest.
- By examples: that `needs` are narrow, which setups are `too_large`, and that no suggestion makes one so.
- Through the server: the JSON, saving and loading, traces, that a publication and its report ignore later edits, that `checked` is accepted until the setup changes and not after, even where edits race with it, that a `take` changes no other draft, loses no edit and can be retried, who may do what, and that no reply to another therapist or an engineer depends on what's in a draft.
- test/largest.py runs the largest setups through the built server, with and without tremor.

## The code

Each part of the analysis builds on those before it: `adjustments`, `spans`, `circuits`, `designs`, `narrowing` and `sums`, `trends`, `search`, `holds`, `closest`, `reach` and `resting`, `advice`, `findings`, `reports` and `taking`. `holds` is helped by `probes`, `gaps`, `walls`, `splits` and `targets`. The routes are in `accounts`, `stages`, `setups` and `publications`. `access` says who may reach which rows, and `database` has the tables. The lemmas are in src/proofs/.
