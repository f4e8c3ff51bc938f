# Notes

## Open questions
- **What is an unintended pair?** Taken as two actions that one set of readings inside the practice range fires together, unless the therapist has listed them as intended. So actions on separate sensors are flagged too, until they're listed.
- **Does anything else stop publishing?** The spec names only firing at rest, so a setup with an unreachable action or an unintended pair can be published.
- **Who acts on a suggestion?** Stages are shared, so a change to one would reach other people's setups. A therapist can therefore give a threshold step its own level, in that setup alone.
- **Is rest a band?** Taken as one reading for each sensor. Tremor and sensor noise aren't modeled, so an action that fires one unit away from rest can be published.

## Rules that must always hold
1. An action is called reachable only with an example: whole-number readings, inside the practice range, that fire it.
2. An action is never called unreachable if some movement inside the practice range fires it.
3. No unintended pair goes unmentioned, and each one that's flagged has an example that fires both.
4. A suggested threshold mends what it's suggested for, and never costs a reachable action or makes one fire at rest.
5. A setup that fires an action at rest is never published.
6. A published setup never changes, whatever is done to its stages or its draft.
7. Only engineers change stages, and only its own therapist sees, changes or publishes a draft.
