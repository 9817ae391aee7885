# Notes

## Rules that must always hold
1. Two movements whose paths cross are never green together. When one's green ends, the other gets none until their clearance time is over, and any agreed time too. That holds across the end of a cycle, during a change of plans and with stretching.
2. A clearance time is never shorter than the geometry needs, whatever was agreed: it always rounds up.
3. A plan fills its cycle exactly, and every movement gets green in it.
4. A busier stage never gets less green than a quieter one, and no stage gets less than padded changeovers would give it. Stretching takes no green from any signal.
5. `signals` gives exactly the chart's greens, and never understates a load.
6. A plan that's shown as approved has exactly the lights and clearance times that were approved. Editing a junction's geometry withdraws approval from all of its plans, and nobody approves a plan that has changed since they looked at it.
7. An edit that was confirmed is never lost, and one that was refused changes nothing.
8. A command changes only the junction that its connection named last, and no junction is ever removed or replaced.
9. After a refused `create`, geometry edit or plan edit, nothing more from that connection is saved or approved until `resume`.
10. A geometry's printed lines can be pasted. Those of `show` give a new junction the same `clearances`, and those that `unpath` or `uncross` has just printed restore every clearance time and agreed time.

## Other rules
### Geometry
- Lines that are pasted back are new entries, so they go last among the paths, crossing points or agreed times of `show`.
- An agreed time that equals the geometry's has its star.
- An edit to the geometry is accepted even if it breaks a plan. That plan can't be timed, charted or approved until it's mended.

### Plans
- A demand that's left out is 0. If all are 0, the stages share equally.
- With padded changeovers, a stage is held back for a clearance time from the cycle before only if the plan wouldn't fit otherwise, and then every green is at its minimum.
- A `stretch` list may name any movement of the junction, even before it has a stage. If that movement is removed, it stays on the list, and the plan has no timing until that's mended.
- Stages that need a cycle of over 600 s get `ERR overloaded` from `suggest`, even with no demand.

### Approval
- A plan that isn't approved can still be charted.
- An edit that changes nothing keeps approvals. Undoing an edit doesn't bring them back.
- An `agree` or `unagree` withdraws approvals even if no clearance time moves. A `stretch` of the same names in another order withdraws its plan's, since `show` prints them as entered.
- An approval doesn't cover the chart of a change of plans.
- An approval counts again if a later release restores its times. Only a plan's latest approval is kept.

### Connections and limits
- On a halted connection, `help`, `quit` or `resume` with extra words gets `ERR usage`, and the halt stays.
- A connection is closed after an hour of silence, or a line of over 8,192 bytes. If a client hangs up without reading its replies, the rest of its script may not run.
- Speeds run from 1 to 200 km/h, and the clearing speed can't be above the entering one. Lengths run to 1,000 m. Both are plain digits, with at most two after a decimal point. More are refused rather than rounded, even if they're zeros.
- A name has up to 32 letters (with umlauts and ß), digits, `-` or `_`, and case matters.
- There's room for 10,000 junctions, which can be emptied but not deleted. Each has up to 64 movements, 2,048 crossing points and 32 plans. A plan has up to 16 stages, a cycle of 600 s and demands of 100,000.
