# Reviews

## 2027-01-08, at 74030df

Tried, all through the built server:
- About 20,000 small random setups, against a separate model that tries every reading. Verdicts, holds, pairs, suggestions, `take` and publishing all agreed. On a third of them it tried every level too, and no suggestion was missed or larger than needed.
- About 2,800 large random setups, up to the limits, and 36,000 short ones on sensors of 10 to 24 bits. Seven got the 500 below. The slowest report or `take` of the large ones took under 3 s.
- Strangers and wrong roles, malformed bodies, repeated keys, eight takes at once, 1,500 takes racing with an edit, and a repeat and a `checked` after a restart. Nothing was lost or leaked.

### Bug: a report and `take` get 500 on a three-step setup with tremor

The action is "`b` is pressed harder than `a`", on two 24-bit cells. Stage 1 is `combine` using `max`, stage 2 is `combine` using `difference`, and stage 3 is a `threshold`.

```json
{"name": "harder",
 "sensors": [
   {"name": "a", "device": {"low": 0, "high": 16777215}, "practice": {"low": 0, "high": 8000000}, "rest": 0, "tremor": 8},
   {"name": "b", "device": {"low": 0, "high": 16777215}, "practice": {"low": 0, "high": 8000000}, "rest": 0, "tremor": 8}],
 "steps": [
   {"name": "top", "stage": 1, "inputs": ["a", "b"]},
   {"name": "excess", "stage": 2, "inputs": ["top", "a"]},
   {"name": "go", "stage": 3, "inputs": ["excess"], "level": 17}],
 "actions": [{"name": "go", "signal": "go"}]}
```

**The right answer** is a report. `go` is reachable at `a` 0 and `b` 17, is quiet at rest, and can be held at `a` 0 and `b` 33. README.md allows `undecided` if the search runs out of work, but not a failure.

**What it did:** the setup is saved with 201. Then `GET /setups/:id/report` and `POST /setups/:id/take` each get 500 `it failed`, and the log says `task stopped: Depth at src/holds.stet:154`. Publishing with no `checked` gets 201, and `GET /publications/:id/report` gets 500 too, on a publication that can never be changed.

A level of 9 fails as well, and 100 works. With `excess` itself as the action, it fails on devices of 0 to 262,143, and works on 0 to 131,071. `a` less the `min` of the two also fails, and so does a setup whose only tremor is on a sensor that the action doesn't use.

### For the owner to decide

README.md or NOTES.md allows each of these, but each could hurt a user. In the first three, `grip` has a device of 0 to 100, a practice range of 0 to 50, a rest of 0 and no tremor, `a` is threshold 60 on it, and `b` is threshold 70.

1. **`take` can make two actions into one.** With the actions `a` and `b`, it moves both to 50. They then always fire together, its reply doesn't say so, and publishing gets 201. Only the next report flags the pair.
2. **An action in `taken` may stay unreachable.** Add a third action, `only_b`, the difference of `b` and `a`. All three are in `taken` and `left` is empty, but `only_b` still can't fire. The ticket's rule for a repeated level asks for this.
3. **`take` leaves some suggestions that the ticket would take.** With just the actions `a` and `only_b`, the second is left, though its step hasn't moved and taking it would do no harm. This is the open question in NOTES.md.
4. **A plain action can be `undecided`.** In the bug's setup, with no tremor and a level of 1, `go` is `undecided`, though `b` at 1 fires it. It has no example, and can be published.
5. **A quiet setup can be refused for firing at rest.** Take three 24-bit cells with tremors of 1,500, each scaled to 200% and then summed, and an action that needs the sum to be exactly 1. Nothing fires it, but publishing gets 409 `fires_at_rest`, and there's no suggestion.
6. **A level is taken with no margin.** With no tremor, a rest of 40 and a threshold of 30, `take` gives 41, and that can be published.
7. **Pairs ignore tremor.** A grip has a practice range up to 300, a tremor of 8, and actions at 292 and 302. The first can be held only at 300, where the shake fires the second too. No pair is flagged, and the second is called unreachable.

## 2027-01-08, a second review, at 8ab3200

The bug above is still there. Tried, all through the built server:
- 65,000 setups put together from what a controller usually has: dead zones, averages, leans, leans either way and bands, on sensors of 8 to 24 bits. None got a 500, and the slowest of the 40,000 that were timed took about 3 s.
- On 25,000 of those, each action's example was checked, and looked for again in a smaller practice range. Then came `take` and another report, which never showed a loss. In 18, an example was at least half as far again as it had to be, as in the bug below.
- Two servers on one database: repeats of one key on both at once, and publishing that races with a stage's edit. During a slow `take`: killing the server, ending its database connections, hanging up, and deleting the draft. Nothing was lost or done twice.
- 32 slow reports or takes at once, pages of the largest setups, and odd ids, text, readings and levels.

A *dead zone* below is two steps: a signal's `limit` to ±z, and then the signal's `difference` from that. It's 0 until the signal passes z.

### Bug: a hold's example is at the very end of the practice range, 80 times as far as it needs

The action is a lean past a dead zone. Stage 1 is `combine` using `difference`, stage 2 is a `limit` from -100,000 to 100,000, and stage 3 is a `threshold` at 1.

```json
{"name": "lean",
 "sensors": [
   {"name": "a", "device": {"low": 0, "high": 16777215}, "practice": {"low": 0, "high": 8000000}, "rest": 0, "tremor": 8},
   {"name": "b", "device": {"low": 0, "high": 16777215}, "practice": {"low": 0, "high": 8000000}, "rest": 0, "tremor": 8}],
 "steps": [
   {"name": "lean", "stage": 1, "inputs": ["a", "b"]},
   {"name": "slack", "stage": 2, "inputs": ["lean"]},
   {"name": "beyond", "stage": 1, "inputs": ["lean", "slack"]},
   {"name": "right", "stage": 3, "inputs": ["beyond"]}],
 "actions": [{"name": "right", "signal": "right"}]}
```

**The right answer** is a hold at `a` 100,017 and `b` 0. Traces show that all of that shake fires it, and the report gives just that if the practice ranges end at 100,017. NOTES.md says that an example, "a hold's included", keeps its furthest sensor as near to rest as it can. README.md says "the smallest that was found", but the exception that it names is for several leans and a large tremor, and this has neither.

**What it did:** the action's own example is `a` 100,001, but it has `"hold": {"verdict": "reachable", "example": {"a": 8000000, "b": 0}}`, and so does its publication's report. That does hold it. But a therapist would read that it takes the whole range of motion, and nothing says that the search stopped short.

With practice ranges that end at 200,000, it gives 200,000. A dead zone of 50,000 gives 3,999,999, and one of 20,000 is right. The same was seen on four 16-bit sensors, and less often in an action's own `example`.

### For the owner to decide

README.md or NOTES.md allows each of these. The first three show that items 4 and 5 above aren't only for odd setups: an ordinary dead zone is enough.

1. **A quiet stick can't be published.** `x` and `y` have devices of -32,768 to 32,767, practice ranges of ±12,000, rests of 0 and tremors of 150. Each has a dead zone of 3,000, and the action is threshold 1 on the `max` of the two. Nothing within 3,000 of rest fires it, but the report says `fires_at_rest`, publishing gets 409, and there's no suggestion. A tremor of 100 passes. So does a threshold on each axis before the `max`, which does the same thing, but nothing tells the therapist so.
2. **That stick's action is `undecided`,** even with no tremor, though `x` at 3,001 fires it. With a tremor, the same report calls its hold `reachable`, with an example that fires it. README.md's list of what can be `undecided` has nothing like a dead zone.
3. **Buttons on another sensor can make an action "fire at rest".** `tilt` has a device of -8,388,608 to 8,388,607, a practice range of ±4,000,000, a rest of 0, a tremor of 100,000 and a dead zone of 200,000. `right` is threshold 1 on that, and it's published. Add a `grip` with four actions, each just a threshold on it. Now `right` has `fires_at_rest`, publishing gets 409, and `take` moves its level to 5. NOTES.md's "a fixed amount of work, whatever else the setup has" reads as if that couldn't happen.
4. **A slow `take` doesn't finish while its draft keeps being saved.** With a report that takes about 3 s and a `PUT` every 2 s, a `take` with no `checked` gets 503 after 30 s.
