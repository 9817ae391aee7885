# Junction Signal Timing Console

A TCP console for preparing a junction's signal timings. It derives clearance times from the junction's geometry, builds plans that respect them, and charts those second by second.

    stet build
    tmp/main --port 7400 --data data

It saves every edit in the `--data` folder. There's no sign-in, so it only listens on 127.0.0.1.

## An example
Run `nc 127.0.0.1 7400`, and paste this:

```
create Ring
geometry Ring
path main vehicle 36 50 6          # clears at 36 km/h, enters at 50 km/h, 6 m long
path side vehicle 36 40 6
path tram tram 25 30 35
path walk pedestrian 4.32 5.4 12   # 12 m from kerb to kerb
cross main 18 side 12              # 18 m past main's stop line, and 12 m past side's
cross tram 20 side 16
cross main 4 walk 3
cross tram 4 walk 7.5

plan Ring day
cycle 60
stage A main=900 tram=12           # demand, in vehicles an hour
stage B side=300 walk

plan Ring evening
cycle 50
stage T tram=6
stage M main=250
stage W side=100 walk
transition day evening
```

The last command prints this. `approve 15` then approves the evening plan.

```
  plan day: cycle 60 s, revision 11, not approved
  plan evening: cycle 50 s, revision 15, not approved
  day runs its last cycle from second 0, and evening starts at second 60
  second  |0        |10       |20       |30       |40       |50
  stage   [A---------------------------]          [B-------]
  main    ##########################****///...........................
  side    ......................................++######****///.......
  tram    ##############################///...........................
  walk    ........................................######****..........

  second  |60       |70       |80       |90       |100
  stage   [T-----][M----------------]     [W-----]
  main    ......++###############****///....................
  side    ..............................++####****///.......
  tram    ########///.......................................
  walk    ................................####****..........

  . red   + red and amber   # green   * flashing green   / amber
OK
```

## Commands
| Mode | Command | What it does |
|-|-|-|
| Anywhere | `help`, `quit`, `junctions`, `create JUNCTION` | |
| | `geometry JUNCTION`, `plan JUNCTION PLAN` | Enters that mode |
| Geometry | `path MOVEMENT KIND CLEAR-KM/H ENTER-KM/H LENGTH` | Adds or changes a `vehicle`, `tram` or `pedestrian` movement |
| | `cross MOVEMENT METRES MOVEMENT METRES` | Adds a crossing point. Two paths may have several |
| | `unpath MOVEMENT`, `uncross MOVEMENT MOVEMENT` | Removes a movement with its points, or all the points of a pair |
| Plan | `cycle SECONDS` | Sets the cycle, and creates the plan if it's new |
| | `stage STAGE MOVEMENT[=DEMAND] ...` | Adds a stage at the end, or replaces it where it is |
| | `unstage STAGE`, `discard` | Removes a stage, or the plan |
| | `timing`, `chart` | Prints each stage's times, or each signal's lights |
| | `approve REVISION` | Approves the plan, if it's still at the revision that you looked at |
| Both | `show` | Prints the geometry or the plan, as commands |
| | `clearances`, `plans` | Prints the clearance times, or each plan's revision and approval |
| | `transition FROM-PLAN TO-PLAN` | Charts a change of plans |

A command is one line, and `#` begins a comment. A reply is any indented lines, and then `OK` or `ERR code: explanation`. A refused command saves nothing, but after `ERR unconfirmed` or no reply, check whether the edit was saved. A line that doesn't begin with a command closes the connection.

## How the times are worked out
**These values haven't been checked against the RVS guidelines** (see NOTES.md).

- **A clearance time** is the ending movement's amber, plus its time to clear the point, less the starting one's time to reach it. It's rounded up, and is never less than the amber. A vehicle or tram is clear when its tail has passed. Pedestrians clear the whole footpath, and enter from the nearer kerb.
- **Amber** goes by the entering speed. A vehicle's is 3 s up to 50 km/h, 4 s up to 60, and 5 s above. A tram's is 3 s up to 30 km/h, 5 s up to 50, and 7 s above. Pedestrians have none.
- **Green** lasts at least 8 s. The last 4 s flash, except for trams, and vehicles get 2 s of red and amber before it.
- **The cycle,** less its changeovers, is divided in proportion to the demand of each stage's busiest movement.
- **A change of plans** follows the old plan's last stage. The new plan starts as soon as all clearance times allow.

## What's proved
- A clearance time is long enough at every crossing point, in both directions. A point's time is the shortest whole number of seconds that's enough and covers the amber.
- In a chart, conflicting movements are never green together, and every clearance time holds: within a cycle, from one cycle into the next, and through a change of plans.
- Every movement has a stage, and each stage has at least 8 s of green inside the cycle. A busier stage never gets less than a quieter one.
- Any change to the geometry withdraws approval from all of the junction's plans, and a change to a plan withdraws its own. Only the current revision can be approved, and a plan's revision number never comes back with other contents.

The rest is only tested. That includes reading commands, turning a chart into text, that a transition's chart joins up with each plan's own, the amber times and the order of the lights, the exact shares of green, that a workable plan isn't refused, and that confirmed edits survive a crash. Ranges are checked as each number is read.
