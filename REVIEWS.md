# Reviews

## 2027-01-08, at 74030df

Tried, all through the built server:
- About 20,000 small random setups, against a separate model that tries every reading. Verdicts, holds, pairs, suggestions, `take` and publishing all agreed. On a third of them it tried every level too, and no suggestion was missed or larger than needed.
- About 2,800 large random setups, up to the limits, and 36,000 short ones on sensors of 10 to 24 bits. Seven got the 500 below. The slowest report or `take` of the large ones took under 3 s.
- Strangers and wrong roles, malformed bodies, repeated keys, eight takes at once, 1,500 takes racing with an edit, and a repeat and a `checked` after a restart. Nothing was lost or leaked.

### Bug: a report and `take` get 500 on a three-step setup with tremor

The action is "`b` is pressed harder than `a`", on two 24-bit cells. Stage 1 is `combine` using `max`, stage 2 is `combine` using `difference`, and stage 3 is a `threshold`.

```json
{"name": "harder",
 "sensors": [
   {"name": "a", "device": {"low": 0, "high": 16777215}, "practice": {"low": 0, "high": 8000000}, "rest": 0, "tremor": 8},
   {"name": "b", "device": {"low": 0, "high": 16777215}, "practice": {"low": 0, "high": 8000000}, "rest": 0, "tremor": 8}],
 "steps": [
   {"name": "top", "stage": 1, "inputs": ["a", "b"]},
   {"name": "excess", "stage": 2, "inputs": ["top", "a"]},
   {"name": "go", "stage": 3, "inputs": ["excess"], "level": 17}],
 "actions": [{"name": "go", "signal": "go"}]}
```

**The right answer** is a report. `go` is reachable at `a` 0 and `b` 17, is quiet at rest, and can be held at `a` 0 and `b` 33. README.md allows `undecided` if the search runs out of work, but not a failure.

**What it did:** the setup is saved with 201. Then `GET /setups/:id/report` and `POST /setups/:id/take` each get 500 `it failed`, and the log says `task stopped: Depth at src/holds.stet:154`. Publishing with no `checked` gets 201, and `GET /publications/:id/report` gets 500 too, on a publication that can never be changed.

A level of 9 fails as well, and 100 works. With `excess` itself as the action, it fails on devices of 0 to 262,143, and works on 0 to 131,071. `a` less the `min` of the two also fails, and so does a setup whose only tremor is on a sensor that the action doesn't use.

### For the owner to decide

README.md or NOTES.md allows each of these, but each could hurt a user. In the first three, `grip` has a device of 0 to 100, a practice range of 0 to 50, a rest of 0 and no tremor, `a` is threshold 60 on it, and `b` is threshold 70.

1. **`take` can make two actions into one.** With the actions `a` and `b`, it moves both to 50. They then always fire together, its reply doesn't say so, and publishing gets 201. Only the next report flags the pair.
2. **An action in `taken` may stay unreachable.** Add a third action, `only_b`, the difference of `b` and `a`. All three are in `taken` and `left` is empty, but `only_b` still can't fire. The ticket's rule for a repeated level asks for this.
3. **`take` leaves some suggestions that the ticket would take.** With just the actions `a` and `only_b`, the second is left, though its step hasn't moved and taking it would do no harm. This is the open question in NOTES.md.
4. **A plain action can be `undecided`.** In the bug's setup, with no tremor and a level of 1, `go` is `undecided`, though `b` at 1 fires it. It has no example, and can be published.
5. **A quiet setup can be refused for firing at rest.** Take three 24-bit cells with tremors of 1,500, each scaled to 200% and then summed, and an action that needs the sum to be exactly 1. Nothing fires it, but publishing gets 409 `fires_at_rest`, and there's no suggestion.
6. **A level is taken with no margin.** With no tremor, a rest of 40 and a threshold of 30, `take` gives 41, and that can be published.
7. **Pairs ignore tremor.** A grip has a practice range up to 300, a tremor of 8, and actions at 292 and 302. The first can be held only at 300, where the shake fires the second too. No pair is flagged, and the second is called unreachable.
