# Junction Signal Timing Console

This is a console, reached over TCP, for engineers who prepare a junction's traffic lights on a test bench. You enter the junction's geometry and its traffic. The console works out how long each light has to wait for the others, divides the green time by demand, and charts every light second by second, so that you can check a plan and approve it.

**Its fixed times and its formula for clearance times haven't been checked against the Austrian RVS guidelines.** They're given under [How the times are worked out](#how-the-times-are-worked-out).

## The terms
- A **movement** is a stream of vehicles, trams or pedestrians that has a signal of its own. A junction's **geometry** is the path of each movement, and the points where two paths cross.
- A **clearance time** is the time from the end of one movement's green until a movement that crosses it may get green. It lets the last of the one get out of the way of the first of the other.
- A **stage** is a group of movements that are green together, so none of them may cross another.
- A **changeover** is the time from the end of one stage's green to the start of the next one's. It's there to keep the clearance times.
- A **plan** runs its stages in order, and repeats them in a **cycle** of a fixed number of seconds. Every movement has to be in at least one stage. The plan's **timing** says when each stage is green.
- A movement's **demand** is its traffic, in vehicles an hour. Its **load** is the share of its green that this traffic needs, so a signal is overloaded above 100%.
- A **revision** is a number that a plan is given whenever it or the geometry changes. You approve a plan by that number, so you can't approve a change that you haven't seen.

## Running it
Build the server and start it:

    stet build
    tmp/main --port 7400 --data data

It saves every edit in the `--data` folder. There's no sign-in, so it only listens on 127.0.0.1, and anyone who can connect may edit and approve. Connect from another terminal:

    nc 127.0.0.1 7400

There's no prompt or greeting. Type `help` for a list of the commands, or `quit` to leave.

## An example
Paste these scripts in turn, into a server that has no junction called Ring yet. Each line gets `OK`, and the last line of each script prints what's shown below it.

First create a junction, enter its geometry, and ask for its clearance times.

```script
create Ring
geometry Ring
path main vehicle 36 50 6          # clears at 36 km/h, enters at 50 km/h, 6 m long
path side vehicle 36 40 6
path tram tram 25 30 35
path walk pedestrian 4.32 5.4 12   # 12 m from kerb to kerb
cross main 18 side 12              # 18 m past main's stop line, and 12 m past side's
cross tram 20 side 16
cross main 4 walk 3
cross tram 4 walk 7.5
clearances
```
```reply
  ends \ starts  main  side  tram  walk
  main           -     5     -     3
  side           4     -     3     -
  tram           -     10    -     6
  walk           10    -     10    -
OK
```

So when main's green ends, side has to wait 5 s. A `-` means that the two don't cross. Next, enter a plan for the daytime, and see whether its greens carry the traffic.

```script
plan Ring day
cycle 60
stage A main=900 tram=12           # demand, in vehicles an hour
stage B side=300 walk
signals
```
```reply
  plan day: cycle 60 s, revision 11, not approved
  signal  demand  green  load  seconds
  main    900     30     100%  0-30
  side    300     10     100%  40-50
  tram    12      30     -     0-30
  walk    0       10     -     40-50
OK
```

No load is above 100%. Approve the plan by the revision in its heading, and then enter one for the evening.

```script
approve 11
plan Ring evening
cycle 50
stage T tram=6
stage M main=250
stage W side=100 walk
signals
```
```reply
  plan evening: cycle 50 s, revision 15, not approved
  signal  demand  green  load  seconds
  main    250     19     37%   8-27
  side    100     8      35%   32-40
  tram    6       8      -     0-8
  walk    0       8      -     32-40
OK
```

Approve that one too, and chart the change from one plan to the other. Each character is one second.

```script
approve 15
transition day evening
```
```reply
  plan day: cycle 60 s, revision 11, approved
  plan evening: cycle 50 s, revision 15, approved
  day runs its last cycle from second 0, and evening starts at second 60
  second  |0        |10       |20       |30       |40       |50
  stage   [A---------------------------]          [B-------]
  main    ##########################****///...........................
  side    ......................................++######****///.......
  tram    ##############################///...........................
  walk    ........................................######****..........

  second  |60       |70       |80       |90       |100
  stage   [T-----][M----------------]     [W-----]
  main    ......++###############****///....................
  side    ..............................++####****///.......
  tram    ########///.......................................
  walk    ................................####****..........

  . red   + red and amber   # green   * flashing green   / amber
OK
```

## Everyday use
A command is one line. `#` begins a comment at the start of a line or after white space, and anywhere else it's part of its word. A reply is any indented lines, and then `OK` or `ERR code: explanation`. A line that doesn't begin with a command closes the connection.

If an edit gets an `ERR`, the connection [halts](#halts), and you have to type `resume` before you go on.

### Modes and commands
A connection's **mode** is what it has open: one junction's geometry, or one plan. Edits go to whatever is open. A new connection has nothing open, so only the commands marked "Anywhere" work.

`create` **leaves no mode**, which means that afterward nothing is open: neither the new junction, nor what was open before. Type `geometry JUNCTION` or `plan JUNCTION PLAN` to go on. The same is true after a `create`, `geometry` or `plan` that's refused, so that the lines after it can't edit the wrong junction.

| Mode | Command | What it does |
|-|-|-|
| Anywhere | `help`, `junctions` | Lists the commands, or the junctions |
| | `quit` | Closes the connection |
| | `create JUNCTION` | Adds an empty junction, and leaves no mode |
| | `resume` | Ends a [halt](#halts) |
| | `geometry JUNCTION`, `plan JUNCTION PLAN` | Opens a junction's geometry, or one of its plans |
| Geometry | `path MOVEMENT KIND CLEAR-KM/H ENTER-KM/H LENGTH` | Adds or changes a `vehicle`, `tram` or `pedestrian` movement |
| | `cross MOVEMENT METRES MOVEMENT METRES` | Adds a crossing point. Two paths may have several |
| | `unpath MOVEMENT`, `uncross MOVEMENT MOVEMENT` | [Removes](#removing-paths-and-crossing-points) a movement, or all the crossing points of a pair |
| | `agree ENDING STARTING SECONDS`, `unagree ENDING STARTING` | Enters the road authority's clearance time for one direction of a pair that crosses, from 1 to 99 s, or takes it back |
| Plan | `cycle SECONDS` | Sets the cycle, and creates the plan if it's new |
| | `stage STAGE MOVEMENT[=DEMAND] ...` | Adds a stage at the end, or replaces it where it is |
| | `unstage STAGE`, `discard` | Removes a stage, or the plan |
| | `stretch MOVEMENT ...`, `unstretch` | Names the signals whose greens may [grow into the changeovers](#stretching), in place of any earlier list, or empties the list |
| | `timing`, `chart` | Prints each stage's times, or each signal's lights |
| | `signals` | Prints each signal's demand, greens and load |
| | `suggest PERCENT` | Prints the shortest cycle at which no load is above PERCENT, from 1 to 100 |
| | `approve REVISION` | Approves the plan, if it's still at the revision that you looked at |
| Both | `show` | Prints the geometry or the plan, as commands |
| | `clearances`, `plans` | Prints the clearance times, or each plan's revision and approval |
| | `transition FROM-PLAN TO-PLAN` | Charts a change of plans |

### Loads
A demand is that of the movement's busiest lane. If the movement is in several stages, enter it once or split it between them, since `signals` adds them up. Beside the demand, `signals` has three columns:
- `green` is the signal's seconds of green in a cycle, flashing included.
- `load` is demand × cycle ÷ (1,800 × green), as a percentage, rounded up. Trams and pedestrians have `-`.
- `seconds` gives each green as `START-END`, where END is the second after its last. One across the cycle's end looks like `49-27`, and one that never ends is `0-60` in a 60 s cycle.

A last line, such as `overloaded: main side`, names any signals whose load is over 100%. The plan can still be approved.

### Choosing a cycle
`suggest 90` prints the shortest cycle at which no load is above 90%. It tries the plan, with its stretching, at every cycle up to 600 s, and saves nothing. If none will do, the reply is `ERR overloaded`.

**A cycle that's longer than the suggested one can be overloaded,** since the extra seconds may all go to other stages. For Ring's day plan, `suggest 100` prints `cycle 60`, but at `cycle 61` side's load is 102%. So check `signals` if you round a suggestion up.

### Approval
The heading of a plan's table or chart gives its revision, and says whether it's approved. `approve` takes that revision, and is refused if the plan has changed since, or has no timing. Changing a plan withdraws its approval, and changing the geometry withdraws approval from all of the junction's plans.

### Agreed times
If the road authority has agreed a clearance time with you, enter it with `agree`. It takes the place of the derived one in every timing, chart and load, and `clearances` marks it with a star, like `12*`. `show` prints the agreed times last, in the order entered, and one that's replaced keeps its place. Agreed times stay when a path is entered again or a crossing point is added.

**An agreed time never shortens a clearance time.** If the geometry needs longer, from the start or after a new survey, the geometry's time is used and has no star. `agree` still replies `OK`, and the time stays in `show`, and counts again once the geometry needs no more. After its table, `clearances` names each such time, in `show`'s order:

    not used: agree walk main 6, the geometry needs 10 s

### Stretching
A changeover has to be long enough for its slowest pair of movements, so other signals often have seconds to spare. The greens of the signals that `stretch` names grow into the changeovers, while the stages keep their times in `timing`:
1. Each ends as late as its clearance times allow, given when the other greens start without stretching, and no later than the next stage starts.
2. Then each starts as early as the clearance times allow, given those later ends, and no earlier than the stage before ends.

This goes on across the end of the cycle, and the other lights move with the green. In a change of plans, the new plan starts at the same second as without stretching, and greens stretch against what really comes before and after them. A green's start goes by the list of the plan whose stage opens it, and its end by that of the plan whose stage closes it.

**Stretching knows nothing of turning traffic that yields on green.** That traffic has no crossing point, so a stretched green may take the seconds in which it clears the junction, or let it start before the pedestrians that it yields to. Check those movements by hand.

## How the times are worked out
**These values haven't been checked against the RVS guidelines.**

- **A clearance time** is the ending movement's amber, plus its time to clear the point, less the starting one's time to reach it. It's rounded up, and is never less than the amber. A vehicle or tram is clear when its tail has passed. Pedestrians clear the whole footpath, and enter from the nearer kerb.
- **Amber** goes by the entering speed. A vehicle's is 3 s up to 50 km/h, 4 s up to 60, and 5 s above. A tram's is 3 s up to 30 km/h, 5 s up to 50, and 7 s above. Pedestrians have none.
- **Green** lasts at least 8 s. The last 4 s flash, except for trams, and vehicles get 2 s of red and amber before it.
- **The cycle,** less its changeovers, is divided in proportion to the demand of each stage's busiest movement. A movement that's in two stages in a row stays green between them.
- **A change of plans** follows the old plan's last stage. The new plan starts as soon as all clearance times allow.

Movements conflict only if you've entered a crossing point for them. There's no "give way on green", so turning traffic that's meant to yield is entered with no crossing point, and gets no clearance time.

### Changeovers
A plan is first tried with *plain* changeovers, each of which lasts just the longest clearance time from its stage to the next. If that fits, and keeps every clearance time, across the cycle's end too, it's the plan's timing. No stage has less green that way than with longer changeovers. But a signal that's stretched, or stays green between two stages, has less changeover to use, so its load can be higher.

**Otherwise all of its changeovers are *padded*, and can be longer than its greens need.** They're then as long as they would be if every stage had 8 s of green and started as early as it could. Nothing in between is tried. That happens where a clearance time outlasts the stages that it spans, so one second of cycle or a small change of demand can take several seconds from the greens.

## Mistakes, removals and new releases
### Halts
A halt keeps the rest of a pasted script from running after a mistake. Any `ERR` in reply to `create`, a geometry edit (`path`, `unpath`, `cross`, `uncross`, `agree`, `unagree`) or a plan edit (`cycle`, `stage`, `unstage`, `stretch`, `unstretch`, `discard`) halts that connection. A refused `approve` or query doesn't.

Until you type `resume`, every other command but `help` and `quit` gets `ERR halted`, with the command that was refused and its error. `resume` runs none of the skipped lines. What was open stays open, unless a `create`, `geometry` or `plan` was among those lines, in which case nothing is.

A refused command saves nothing. But after `ERR unconfirmed` or no reply, the edit may have been saved, or may still be a moment later.

### Removing paths and crossing points
`unpath` removes a movement with its crossing points, and `uncross` removes all the points of a pair. Their agreed times go too. Before their `OK`, both print each line of `show` that they removed, in `show`'s order, like `agree tram side 12 # removed`. Pasting those lines back restores every clearance time and agreed time, but no approval. An `ERR` comes with no such lines, even `ERR unconfirmed`, so keep a copy of `show` if the disk is in doubt.

Entering `cross` again with other distances adds a point. So to correct one, `uncross` the pair, and paste back the lines that are still right. To correct a path, just enter its `path` again, which keeps its crossing points.

### New releases
A plan counts as approved only while every light of its chart, and every clearance time of its junction, is what it was when it was approved. That's checked whenever its approval is printed, so `plans` can take a few seconds on a junction that's filled to every limit. If a new release changes one of those, or leaves the plan with no timing, the plan is "not approved". It keeps its revision, and `approve` works as usual.

Approvals from releases that didn't have this check are withdrawn. Those releases can't open data once this one has saved an approval in it, so keep a copy if you may go back. The same goes for releases without `stretch`, once this one has saved a list, even if it's emptied again, and for those without `agree`, once it has saved an agreed time, even if that's taken back.

## What's proved
The compiler proves these rules for every input, when you run `stet prove`.

- **Geometry.** An accepted edit is made as it was given, and no other path, crossing point or agreed time is changed or lost. `uncross` and `unpath` remove just the agreed times of their pair or movement, and no edit leaves one for paths that don't cross.
- **Plans.** An accepted `cycle`, `stage`, `unstage`, `stretch` or `unstretch` is made as it was given, and the rest of the plan stays as it was, in order.
- **Clearance times.** Two movements conflict exactly if they have a crossing point. In each direction, their time is the shortest whole number of seconds that covers the amber, is enough at every point, and is no less than any agreed time.
- **Timings.** Each stage has its own movements, in the plan's order, and every movement has a stage. A stage has at least the shortest green, and a busier one never gets less than a quieter one.
- **Shares of green.** The seconds beyond the shortest greens are dealt to the stages by demand, exactly as seats are by the Sainte-Laguë method.
- **Changeovers.** They're plain whenever the cycle can safely be divided by demand that way. Otherwise each is as long as it would be if every stage had the shortest green and started as early as it could. The rest of the cycle goes to the stages, and no stage has less green than with padded changeovers.
- **Plans with no timing.** A plan has none only if it's incomplete, names an unknown movement, has conflicting movements in one stage, or can't fit its stages safely into its cycle in any way. `ERR cycle-too-short` gives the shortest cycle that they fit into.
- **What a chart shows.** Any plan that has a timing can be charted, as can a change between two such plans. Each signal has one row, with every second of green that the timings give it. It has more only if it's stretched, and then exactly what the two steps of stretching add.
- **How long a chart runs.** A plan's chart lasts for one cycle, and a change of plans until the new plan's first cycle ends. The new plan starts as soon after the old one's last stage as the clearance times allow without stretching.
- **That charts are safe,** with any stretching. Conflicting movements are never green together, and every clearance time holds, as does every agreed time: inside each chart, from one cycle into the next, from the old plan's cycle into a change of plans, and from that into the new plan's cycle or another change. No clearance time outlasts a cycle.
- **Loads.** `signals` has each signal in the chart's order, with exactly the chart's greens, and works for any plan that has a timing. A vehicle's load is the least whole percentage that carries its demand, so it's never understated. Adding up that demand is only tested.
- **Suggested cycles.** `suggest` gives the shortest cycle at which this program's timing has no load above the limit, and is refused only if there's none up to 600 s. A timing made by hand, with other changeovers or shares of green, may manage with a shorter cycle.
- **Approval.** Any change to the geometry withdraws approval from all of the junction's plans, and a change to a plan withdraws its own. Only `approve` saves an approval, and it's allowed exactly if the revision is current and the plan has a timing. A plan's revision number never comes back with other contents.
- **Approved times.** `approve` saves a fingerprint of the chart's lights and the junction's clearance times. A plan counts as approved exactly if it has a chart, and the same fingerprint now.
- **Saved junctions.** A command changes only the junction that it names, and one about a plan changes only that plan. None removes or replaces a junction, and one that's refused changes nothing. `ERR unconfirmed` isn't a refusal: that edit may have been saved.
- **Modes.** Any `create` leaves no mode. After a `geometry` or `plan`, accepted or not, no other junction is open.
- **Halting.** After an `ERR` to `create`, a geometry edit or a plan edit, that connection saves nothing until a `resume` has been accepted.

## What's only tested
The proofs begin with a command that has been read, and end with numbers and lights that are still to be printed, or with a change that's handed to Stet's store. They take the store's word for what it does, and don't rule out a panic or an endless loop. Nothing can tell whether the geometry that was entered matches the street.

`stet test --scripts` runs the tests, and the two scripts in slow/ are run by hand. Only tests show the following:
- Commands are read correctly, an edit goes to the junction and plan that are open, and a query looks up the junction and plans that were asked for.
- A valid edit is accepted, and a refused command gets the right error.
- `unpath` and `uncross` print what they remove, even while others edit, and it can be pasted back.
- Agreed times keep their order, and have the right stars and `not used` lines. What `show` prints of a geometry gives a new junction the same `clearances`. `slow/most_agreed_times.sh` enters as many agreed times as there can be.
- A refused `approve`, query or change of mode doesn't halt a connection. A halted one replies as described, and `resume` ends the halt.
- The printed text is right, including the example above. For generated junctions with decimal speeds and distances and with agreed times, the `clearances` and `timing` tables are checked by a separate calculation. Each second of the charts is checked against the timing tables and `stretch` lists, and the `signals` table and its `overloaded` line against the chart.
- `suggest` answers within 10 s. It takes about 3 s on the slowest junctions that were tried.
- The fingerprint, which is a SHA-256 hash, changes with any light or clearance time, and other builds' data opens with the right approvals. `slow/other_builds.sh` tries that with real rebuilds.
- The fixed times (amber, the 8 s of green, flashing, and red and amber) are those given above, and the lights come in the right order.
- Confirmed edits survive a crash, and engineers can edit and approve at the same time.

Ranges and limits are checked as each command runs. The store's rules in src/state.stet are proved, and are also checked before each change is saved.

NOTES.md has the limits, and the finer rules that this page leaves out.
