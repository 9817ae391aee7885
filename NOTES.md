# Notes

## Open questions
- **Should a removal that gets `ERR unconfirmed` print its lines?** The ticket says that an `ERR` comes with none, so it doesn't. But that edit may have been saved, and then the lines are gone unprinted.

## Rules that must always hold
1. Two movements whose paths cross are never green together.
2. When a movement's green ends, nothing that crosses it gets green until its clearance time is over. That holds across the end of a cycle, and during a change of plans.
3. A clearance time is never shorter than the geometry needs, whatever was agreed: it always rounds up.
4. Editing a junction's geometry withdraws approval from all of its plans, and nobody approves a plan that has changed since they looked at it.
5. A plan fills its cycle exactly, every movement gets green in it, and a busier stage never gets less green than a quieter one.
6. An edit that was confirmed is never lost, and one that was refused changes nothing.
7. A command changes only the junction that its connection named last, and no junction is ever removed or replaced.
8. After a refused `create`, geometry edit or plan edit, nothing more from that connection is saved or approved until `resume`.
9. A plan that's shown as approved has exactly the lights and clearance times that were approved.
10. Rules 1 and 2 hold for stretched greens too, and stretching takes no green from any signal.
11. `signals` gives exactly the chart's greens, and never understates a load.
12. No chart cuts an agreed time short, across a cycle's end, in a change of plans or with stretching.
13. What `show` prints of a geometry, pasted into a new junction, gives the same `clearances`.
14. No stage gets less green than padded changeovers would give it.
15. Pasting back what `unpath` or `uncross` has just printed restores every clearance time and agreed time.

## Other rules
- The fixed times and the clearance formula are those in README.md, which has to keep its warning that they haven't been checked against the RVS guidelines.
- Anyone at the bench may approve. There's no sign-in, so the server listens on loopback only.
- A plan may not leave a movement out, since that signal would stay red forever. So every plan of a junction depends on all of its geometry.
- Movements conflict only if a crossing point was entered. There's no "give way on green": turning traffic that's meant to yield is entered with no crossing point, and gets no clearance time.
- Entering `cross` again with other distances adds a point. To correct one, `uncross` the pair first, and paste back the lines that are still right.
- Lines that are pasted back are new entries, so they go last among the paths, crossing points or agreed times of `show`.
- An agreed time is from 1 to 99 s, for one direction of a pair that crosses. It outlives a new `path` or crossing point, and goes with `unagree`, the pair's `uncross` or either movement's `unpath`.
- `agree` and `unagree` are geometry edits, so they withdraw approvals even if no clearance time moves. An agreed time that equals the geometry's has its star.
- A changeover's length doesn't depend on whether any signal is stretched into it. A movement that's in two stages in a row stays green between them.
- With padded changeovers, a stage is held back for a clearance time from the cycle before only if the plan wouldn't fit otherwise, and then every green is at its minimum.
- A `stretch` list may name any movement of the junction, even before it has a stage. The same names in another order are a change to the plan, since `show` prints them as entered.
- If a movement on the `stretch` list is removed, it stays on the list, and the plan has no timing until that's mended.
- A demand that's left out is 0. If all are 0, the stages share equally.
- A plan that isn't approved can be charted, and its heading says so.
- An edit that changes nothing keeps approvals. Undoing an edit doesn't bring them back.
- An approval covers the lights of the plan's own chart, and every clearance time of its junction. If a build changes one of those, or gives the plan no timing, the plan is "not approved", and keeps its revision. The chart of a change of plans isn't covered.
- An approval counts again if a later build restores its times. Only a plan's latest approval is kept.
- An overloaded plan can be approved.
- Stages that need a cycle of over 600 s get `ERR overloaded` from `suggest`, even with no demand.
- Approvals that were saved without their times are withdrawn. The rest of that data opens as it was.
- An edit to the geometry is accepted even if it breaks a plan. That plan can't be timed, charted or approved until it's mended.
- A `geometry` or `plan` command that's refused leaves the console in no mode, so that the rest of a pasted script can't edit the wrong thing.
- On a halted connection, `help`, `quit` or `resume` with extra words gets `ERR usage`, and the halt stays.
- Speeds run from 1 to 200 km/h, and the clearing speed can't be above the entering one. Lengths run to 1,000 m. Both are plain digits, with at most two after a decimal point. More are refused rather than rounded, even if they're zeros.
- A name has up to 32 letters (with umlauts and ß), digits, `-` or `_`, and case matters.
- There's room for 10,000 junctions, which can be emptied but not deleted. Each has up to 64 movements, 2,048 crossing points and 32 plans. A plan has up to 16 stages, a cycle of 600 s and demands of 100,000.
- A connection is closed after an hour of silence, or a line of over 8,192 bytes. If a client hangs up without reading its replies, the rest of its script may not run.
