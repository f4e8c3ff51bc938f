# Notes

## Open questions
None.

## Rules that must always hold
1. An action, a pair or a hold is called reachable only with an example: whole-number readings, inside the practice range, that fire the action or both of the pair. For a hold, their whole shake has to fire it.
2. An action, an intended pair or a hold is called unreachable only if there is no such example.
3. No unintended pair goes unmentioned.
4. A suggestion mends what it's suggested for. Taking it never costs a reachable action, a hold or an intended pair that could fire together, and never makes an action newly fire anywhere in the shake of rest. One that parts an unintended pair makes no new one.
5. A setup is never published if any readings in the shake of rest fire an action. Publishing is refused for that exactly when the report says that an action fires at rest.
6. An action's `fires_at_rest` never depends on sensors, steps or actions that don't feed it.
7. A published setup never changes, whatever is done to its stages or its draft.
8. Only engineers change stages, and only its own therapist sees, changes or publishes a draft.
9. With `checked`, publishing saves exactly the design and stages that its report described, and `take` takes only that report's suggestions, even if an edit arrives at the same moment.
10. `take` changes only the levels in `taken`, and only in that draft. Each is a level that the draft's report suggests for an action. An edit that arrives at the same moment is never lost.
11. However hard a saved setup is to check, that never makes its report, its `take` or its publication's report get 500.

## Other rules

### Stages and setups
- Names of stages, setups and their parts are 1 to 40 of `a-z`, `0-9`, `_` and `-`. A setup has no other text, and an unknown field is refused, so there's nowhere for patient details. Keeping them out of names is up to the therapist.
- A stage's name is unique, and its kind never changes. Each edit adds one to its version, and the last edit wins.
- A sensor's practice range is inside its device's range. A shake stops at the device's ends, so a sensor that rests at one can have a tremor. A `tremor` of null is malformed.
- A setup is refused with `too_large` if a signal's bounds reach a trillion anywhere on the devices. If a stage's edit does that to a draft, it can't be checked, traced or published until it's mended.

### Reports
- Apart from `fires_at_rest`, a report's questions share its work. So the rest of a setup can affect whether a hard action is decided, how small its example is, and how narrow its `needs` are.
- An `example`, a hold's included, or a `rest_example` keeps its furthest sensor as near to rest as it can, and then each of the others, in the setup's order. A `nearest` does the same with the practice range. Distance is in raw readings, whatever a sensor's units.
- Actions on separate sensors can fire together, so they're flagged as a pair until they're listed as intended.
- Two actions that only a shake beyond the practice range fires together aren't flagged, and an intended pair needn't be one that can be held.
- Pairs, and the two names in each, are in the order of the setup's actions.

### Suggestions
- A suggestion moves its threshold no further than rule 4 needs, unless the search can't decide the levels just before. So it leaves no margin beyond the tremor that's given, and with none it may be one unit from rest, or at the very end of the practice range.
- Of several thresholds, it picks the one that moves by the smallest share of its input's bounds on the devices.
- "Newly fire" is about the action, as `fires_at_rest` is. So a suggestion may change where an action fires in the shake of rest, if it already fires somewhere in it.
- The new unintended pairs that an action's suggestion makes may be between other actions, which share its threshold.
- An intended pair never gets a suggestion, and an undecided hold gets none of its own. No level is suggested for a threshold whose switching would make a signal `too_large`.
- What's undecided might be lost, so a threshold that feeds it is suggested only if the search settles it at the new level: a hold is found, an action is found quiet at rest, or an intended pair is found to fire. An intended pair whose actions share no sensor needs no such search.
- A report gives no reason for a missing suggestion. It looks the same whether no level helps or the search ran out of work. An undecided action can also cost the pairs their suggestions.

### Taking and publishing
- `take` judges each suggestion on the draft as the earlier ones have left it, so none undoes what an earlier one mended. It takes one whose action an earlier one has already mended, and leaves one that would make a signal `too_large`. A suggestion that's left moves nothing, so a later one for its step may still be taken.
- If a draft or its stages are edited during a `take` with no `checked`, it starts again, and takes the edited draft's suggestions. So a slow one can get 503 if its draft keeps being saved.
- A repeat of a `take` gets 409 `already_done` once its draft has been deleted.
- Publishing records its stages' versions. Publishing again makes another publication.
- `checked` goes by what a design says and by its stages' versions, not by its history or its draft. So any edit of a stage that it uses ends it, even one that was undone or that set the same values, while an edit of another stage or a restart doesn't. It's good again once the design is put back as it was, and for another draft with the same design.
- Publishing and `take` refuse for access first, then for a malformed body, then `changed_since_report`, and then `too_large`. Only publishing goes on to `fires_at_rest`. A `checked` of null is malformed.

### Accounts
- Drafts are numbered across the whole lab, so a therapist can tell how many others have been made, though nothing else about them.
- An admin's own token can't edit stages or read drafts. But admins are trusted: they can issue a therapist's token and use that, which signs the therapist out.
- `ADMIN_TOKEN` works until the setting is changed. A token that's issued for account 1 works beside it, and neither ends the other.
