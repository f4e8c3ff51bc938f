# Notes

## Open questions
None.

## Rules that must always hold
1. An action is called reachable only with an example: whole-number readings, inside the practice range, that fire it.
2. An action is never called unreachable if some movement inside the practice range fires it.
3. No unintended pair goes unmentioned, and each one that's called reachable has an example that fires both.
4. A suggested threshold mends what it's suggested for, and never costs a reachable action or makes one fire at rest. One that parts an unintended pair makes no new one.
5. A setup is never published if any readings in the shake of rest fire an action. Publishing is refused for that exactly when the report says that an action fires at rest.
6. A published setup never changes, whatever is done to its stages or its draft.
7. Only engineers change stages, and only its own therapist sees, changes or publishes a draft.
8. An intended pair is called reachable only with an example inside the practice range that fires both, and unreachable only if there is none.
9. Taking a suggestion never parts an intended pair that could fire together.
10. A setup published with `checked` has exactly the design and stages that its report described, even if an edit arrives at the same moment.
11. A hold is called reachable only with an example inside the practice range whose whole shake fires the action, and unreachable only if there is none.
12. Taking a suggestion never costs an action its hold, or makes one newly fire anywhere in the shake of rest.
13. `take` changes only the levels in `taken`, and only in that draft. Each is a level that the draft's report suggests for an action.
14. With `checked`, `take` takes only that very report's suggestions. An edit that arrives at the same moment as a `take` is never lost.
15. However hard a saved setup is to check, that never makes its report, its `take` or its publication's report get 500.
16. An action's `fires_at_rest` never depends on sensors, steps or actions that don't feed it.

## Other rules
- Names of stages, setups and their parts are 1 to 40 of `a-z`, `0-9`, `_` and `-`. A setup has no other text, and an unknown field is refused, so there's nowhere for patient details. Keeping them out of names is up to the therapist.
- The shake of a sensor's rest is inside its practice range, and that is inside its device's range. A shake stops at the device's ends, so a sensor that rests at one can have a tremor. A `tremor` of null is malformed.
- A suggestion leaves no margin beyond the tremor that's given. With none, it may put a threshold one unit from rest, or at the very end of the practice range.
- "Newly fire" is about the action, as `fires_at_rest` is. So a suggestion may change where an action fires in the shake of rest, if it already fires somewhere in it.
- Apart from `fires_at_rest`, a report's questions share its work. So the rest of a setup can affect whether a hard action is decided, how small its example is, and how narrow its `needs` are.
- If any sensor has a tremor, every action has a `hold`, even one that uses none of those sensors.
- Pairs take no account of tremor. Two actions that only a shake beyond the practice range fires together aren't flagged, and an intended pair needn't be one that can be held.
- Sensors are taken to move independently.
- An unintended pair is two actions that one set of readings inside the practice range fires together, unless the therapist has listed them as intended. So actions on separate sensors are flagged too, until they're listed.
- A therapist can give a threshold step its own level, in that setup alone, since a change to a shared stage would reach other people's setups.
- A stage's name is unique, its kind never changes, and it's never deleted. Each edit adds one to its version, and the last edit wins.
- A setup is refused with `too_large` if a signal's bounds reach a trillion anywhere on the devices. If a stage's edit does that to a draft, it can't be checked, traced or published until it's mended.
- Of a report's findings, only firing at rest stops publishing. That includes an action that the search can't show to be quiet. A setup with an unreachable or undecided action or hold, an unintended pair, or an intended pair that can't fire together, can be published.
- Publishing takes the stages as they are at that moment, and records their versions. Publishing again makes another publication, and deleting a draft leaves its publications.
- Any edit of a stage that a draft uses ends its `checked`, even one that was undone or that set the same values. An edit of another stage doesn't, and nor does a restart.
- `checked` goes by what a design says, not by its history or its draft. So it's good again once the design is put back as it was, and for another draft with the same design and stage versions.
- Publishing and `take` refuse for access first, then for a malformed body, then `changed_since_report`, and then `too_large`. Only publishing goes on to `fires_at_rest`. A `checked` of null is malformed.
- An `example`, a hold's included, or a `rest_example` keeps its furthest sensor as near to rest as it can, and then each of the others, in the setup's order. A `nearest` does the same with the practice range. Distance is in raw readings, whatever a sensor's units.
- Pairs, and the two names in each, are in the order of the setup's actions. An intended pair never gets a suggestion.
- A suggestion moves its threshold no further than it has to, to mend the flaw and keep the other actions, their holds and the intended pairs, unless the search can't decide the levels just before. Of several thresholds, it picks the one that moves by the smallest share of its input's bounds on the devices.
- A report gives no reason for a missing suggestion. It looks the same whether no level helps or the search ran out of work. An undecided action can also cost the pairs their suggestions.
- An undecided intended pair might fire together, so a threshold that feeds it isn't suggested, unless its two actions share no sensor or the pair is found to fire at the new level.
- An undecided hold gets no suggestion of its own. It might be reachable, so a threshold that feeds it isn't suggested, unless the action is found to be held at the new level. Likewise an action that's undecided at rest has to be found quiet at the new level.
- No level is suggested for a threshold whose switching would make a signal `too_large`.
- A suggestion for a single action may make new unintended pairs, even between other actions that share its threshold. The next report flags them.
- `take` judges each suggestion on the draft as the earlier ones have left it, so none undoes what an earlier one mended. It leaves one that the search can't show to be safe there, even if it was safe alone, one that would do no harm but no longer mends its action, and one that would make a signal `too_large`. It takes one whose action an earlier one has already mended.
- `take` moves a step once at most. A later suggestion of the same level counts as taken, whether or not its own action is mended. A suggestion that's left moves nothing, so a later one for its step may still be taken.
- If a draft or its stages are edited during a `take` with no `checked`, it takes the edited draft's suggestions.
- A repeat of a `take` gets 409 `already_done` once its draft has been deleted.
- Drafts are numbered across the whole lab, so a therapist can tell how many others have been made, though nothing else about them.
- An admin manages accounts, and their own token can't edit stages or read drafts. Admins are trusted: they can issue a therapist's token and use that, which signs the therapist out.
- `ADMIN_TOKEN` works until the setting is changed. A token that's issued for account 1 works beside it, and neither ends the other.
