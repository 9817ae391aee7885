# Notes

## Open questions
- **Which standard sets the fixed times?** SPEC.md names none. The order of the lights is Austria's, but the amber times, the shortest green and the clearance formula in README.md were chosen here, and haven't been checked against the RVS guidelines. A traffic engineer should do that before a plan goes on the street.
- **Who may approve?** SPEC.md has no users, so there's no sign-in, and the server only takes connections from its own machine.
- **May a plan leave a movement out,** such as a tram that doesn't run in the evening? For now it may not, since that signal would stay red forever. So every plan of a junction depends on all of its geometry.

## Rules that must always hold
1. Two movements whose paths cross are never green together.
2. When a movement's green ends, nothing that crosses it gets green until its clearance time is over. That holds across the end of a cycle, and during a change of plans.
3. A clearance time is never shorter than the geometry needs: it always rounds up.
4. Editing a junction's geometry withdraws approval from all of its plans, and nobody approves a plan that has changed since they looked at it.
5. A plan fills its cycle exactly, every movement gets green in it, and a busier stage never gets less green than a quieter one.
6. An edit that was confirmed is never lost, and one that was refused changes nothing.
