# Reviews

## 2027-01-08, at a0590da
**No bug found.**

### Tried, on the built server
- About 4,000 random junctions with agreed times and `stretch` lists, against a separate model of README.md: `clearances` and its stars, `show` and pasting it, `signals`, and each second of 8,000 charts and of their changes of plans. Cycles and changes were also joined end to end, and checked for clearance times and the order of lights. Every geometry came back after a `kill -9`.
- The edges of the numbers, a byte order mark, Latin-1, CR endings, an HTTP request, an overlong line and one that's cut off.
- `approve` racing with `agree` 500 times, and a `kill -9` while eight clients were saving.
- A journal that's cut short, damaged, emptied, replaced or removed while in use, reached through a link, or opened by a second server. Only a crash followed by a cut lost confirmed edits. The store takes that for an unfinished write, and logs it.
- A junction with the most movements, crossing points, plans and stages, and 2,048 agreed times. The slowest query was `suggest`, at 2.3 s.

### For the owner to decide
README.md or NOTES.md allows each of these, but they could hurt a user. "Ring" is README.md's example.

1. **Correcting a crossing point drops the authority's time without a word.** NOTES.md says to correct a point by `uncross` and `cross`, and the ticket has `uncross` remove agreed times. On Ring, give `agree tram side 12`, `uncross tram side` and `cross tram 20.5 side 16`. All reply `OK`, and the time from tram to side is now 10 s. Approvals are withdrawn, but nothing says that the 12 s is gone. Should the reply say so?
2. **An agreed time that's below the geometry's gets `OK`, and isn't used.** On Ring, `agree tram side 5` leaves 10 s. After `agree tram side 12` and `path tram tram 15 30 35`, it's 15 s, while `show` still says 12. That's the safe side, but the missing star is the only sign. It's the open question in NOTES.md.
3. **An agreed time that a plan already keeps can overload it.** Changeovers are sized as if every green were 8 s, and agreed times make it easy to have a time that outlasts a stage.
   ```
   create Y
   geometry Y
   path a vehicle 36 50 6
   path b vehicle 36 50 6
   path c vehicle 36 50 6
   cross a 18 b 12
   cross a 18 c 12
   cross b 18 c 12
   plan Y p
   cycle 60
   stage A a=300
   stage B b=600
   stage C c=300
   ```
   The greens are 0-12, 17-40 and 45-56, so c starts 33 s after a ends, and no load is over 91%. After `agree a c 30`, which that chart keeps, they're 0-9, 14-31 and 48-56. All three signals are overloaded, and `suggest 100` goes from 45 s to 78 s. Stretching all three still leaves a and c overloaded.
4. **A stretched turn can lose the seconds in which it yields.** With `left` and `walk` in one stage and no crossing point, `stretch left` kept `left` green for 5 s after `walk` ended in the plan that was tried. README.md warns of this. An agreed time can't protect such a pair either, since `agree` gets `ERR missing`.
5. **A script that's sent without reading the replies is only partly run.** Sending Ring and closing the socket at once left a junction with no paths. A cut among the `cross` lines would leave a geometry that looks whole and lacks conflicts.

## 2027-01-08, at 27dba64
**No bug found.** This review looked where the one above didn't.

### Tried, on the built server
- 10,000 junctions entered by 16 clients, the one too many, and a `kill -9`. All came back the same, with their approvals.
- A disk that refuses writes and then takes them again, by a limit on file size. The edit got `ERR not-saved` and halted, and later edits were saved.
- 25 kills while a large junction was being edited, with its journal growing and being rewritten. No confirmed edit was lost.
- Twelve slow `suggest`s at once beside an edit, clients that hang up on them, and a SIGTERM among them. The slowest `suggest` on its own took 3.2 s, with 64 stretched movements in all 16 stages. Stages that need a cycle of 107,925 s were refused at once.
- Each query's reply pasted back into each mode. Only `show` and `suggest`, which print commands, changed anything.
- Comments that look like HTTP, no-break spaces, control characters, numbers that would overflow, a mistyped command in a long script, and movements called `OK`, `ERR`, `stage` or `second`. A first line like `#POST /a HTTP/1.1` closes the connection, which is the server library's guard.
- 5,000 random plans: each chart's ruler and stage row, the shares of green, pasting a plan's `show`, entering the same stages from the second one, and the cycles just above `suggest`'s. Their changes of plans were joined back to back, also from a plan to itself, and every amber, flashing green and red and amber had its exact length.

### For the owner to decide
These are in addition to the five above. No document rules them out, but they could hurt a user.

1. **After `create`, edits still go to the junction that was open before.** There's no prompt to show which that is. In `geometry Ring`, give `create Markt`, forget `geometry Markt`, and give `path main vehicle 50 50 4`. Both reply `OK`. Markt is empty, Ring's time from main to side has dropped from 5 s to 4 s, and Ring's approvals are withdrawn. The old path isn't shown anywhere. Should `create` leave no mode, as a refused `geometry` does?
2. **A movement that's removed and entered again keeps its stages, but has no conflicts.** On Ring, give `unpath tram` and `path tram tram 25 30 40`. Day has a timing again, and `approve 17` gets `OK`. Side now starts 5 s after the tram's green ends, where the shorter tram needed 10 s. Should `approve` point out a movement that crosses nothing?
3. **A refused plan edit doesn't halt a script, and can leave a plan that looks whole.** Paste `plan Ring night`, `cycle 70`, `stage A main=600 tram`, `stage B side=300 walk`, `stage C main=3OO` and `timing`. Stage C gets `ERR invalid`, and the script ends with a timing of A and B, and `OK`. The plan is safe, but lacks a stage and a third of main's demand.
4. **A cycle that's longer than the suggested one can be overloaded.** For Ring's day, `suggest 100` prints 60, and at `cycle 61` side is at 102%. `signals` says so, but README.md doesn't warn against rounding a suggestion up. About a fifth of the random plans had such a cycle within 5 s of the suggested one.
5. **Changeovers can waste time with no agreed times too,** as in point 3 of the review above.
   ```
   create Y
   geometry Y
   path car vehicle 36 50 6
   path tram tram 25 30 35
   path walk pedestrian 4.32 5.4 20
   cross tram 4 walk 7.5
   plan Y p
   cycle 70
   stage A car=900
   stage B tram=12
   stage C walk
   ```
   Each cycle ends with 9 s in which nothing is green, though A's 41 s already keep walk and tram apart. `transition p p` shows that they aren't needed, since it starts the next cycle at second 61.
