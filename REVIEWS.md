# Reviews

## 2027-01-08, at a0590da
**No bug found.**

### Tried, on the built server
- About 4,000 random junctions with agreed times and `stretch` lists, against a separate model of README.md: `clearances` and its stars, `show` and pasting it, `signals`, and each second of 8,000 charts and of their changes of plans. Cycles and changes were also joined end to end, and checked for clearance times and the order of lights. Every geometry came back after a `kill -9`.
- The edges of the numbers, a byte order mark, Latin-1, CR endings, an HTTP request, an overlong line and one that's cut off.
- `approve` racing with `agree` 500 times, and a `kill -9` while eight clients were saving.
- A journal that's cut short, damaged, emptied, replaced or removed while in use, reached through a link, or opened by a second server. Only a crash followed by a cut lost confirmed edits. The store takes that for an unfinished write, and logs it.
- A junction with the most movements, crossing points, plans and stages, and 2,048 agreed times. The slowest query was `suggest`, at 2.3 s.

### For the owner to decide
README.md or NOTES.md allows each of these, but they could hurt a user. "Ring" is README.md's example.

1. **Correcting a crossing point drops the authority's time without a word.** NOTES.md says to correct a point by `uncross` and `cross`, and the ticket has `uncross` remove agreed times. On Ring, give `agree tram side 12`, `uncross tram side` and `cross tram 20.5 side 16`. All reply `OK`, and the time from tram to side is now 10 s. Approvals are withdrawn, but nothing says that the 12 s is gone. Should the reply say so?
2. **An agreed time that's below the geometry's gets `OK`, and isn't used.** On Ring, `agree tram side 5` leaves 10 s. After `agree tram side 12` and `path tram tram 15 30 35`, it's 15 s, while `show` still says 12. That's the safe side, but the missing star is the only sign. It's the open question in NOTES.md.
3. **An agreed time that a plan already keeps can overload it.** Changeovers are sized as if every green were 8 s, and agreed times make it easy to have a time that outlasts a stage.
   ```
   create Y
   geometry Y
   path a vehicle 36 50 6
   path b vehicle 36 50 6
   path c vehicle 36 50 6
   cross a 18 b 12
   cross a 18 c 12
   cross b 18 c 12
   plan Y p
   cycle 60
   stage A a=300
   stage B b=600
   stage C c=300
   ```
   The greens are 0-12, 17-40 and 45-56, so c starts 33 s after a ends, and no load is over 91%. After `agree a c 30`, which that chart keeps, they're 0-9, 14-31 and 48-56. All three signals are overloaded, and `suggest 100` goes from 45 s to 78 s. Stretching all three still leaves a and c overloaded.
4. **A stretched turn can lose the seconds in which it yields.** With `left` and `walk` in one stage and no crossing point, `stretch left` kept `left` green for 5 s after `walk` ended in the plan that was tried. README.md warns of this. An agreed time can't protect such a pair either, since `agree` gets `ERR missing`.
5. **A script that's sent without reading the replies is only partly run.** Sending Ring and closing the socket at once left a junction with no paths. A cut among the `cross` lines would leave a geometry that looks whole and lacks conflicts.
