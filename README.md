# Model Steam Workshop

Will the next model steam engine run a whole toy workshop? Describe the engine, its machines and a
load script in a small text file. This command steps the boiler, valves, flywheel, governor and
slipping belts through it, 20,000 times for each simulated second.

    stet build -o tmp/steam
    tmp/steam compare examples/mill.txt              # try every valve setting, and recommend one
    tmp/steam compare examples/mill.txt --stage 3    # the same, by the figures of just one stage
    tmp/steam run examples/twin.txt --valve late     # speeds, belt slip, water and dead positions
    tmp/steam draw examples/mill.txt --valve half --stage 3   # pressure through each stroke
    tmp/steam reserve examples/mill.txt              # how much more load each setting copes with
    tmp/steam size examples/mill.txt bore 7mm 8mm    # the smallest of these sizes that will do

It exits with 0 if the engine ran the workshop, 1 if it didn't, 2 for a mistake in the command or
the file, and 3 if its output was lost. `reserve` exits with 0 only if some setting copes, and `size`
only if some size will do. The graphs need a terminal that shows Unicode.

An engine that keeps turning still hasn't run the workshop if a machine *jammed*, which is to stand
still with its belt on at the end of a stage, or if one lost over a quarter of a stage's turns.

A machine that's standing still when its belt goes back on starts from the beginning of its cycle,
as if you'd turned it back by hand. A real one may jam if it's restarted elsewhere in its cycle. One
that's still coasting, or whose belt stayed on, carries on from where it is.

```
$ tmp/steam compare examples/mill.txt
valve  cutoff  rpm  swing  water g  mg a turn  needs W
early     35%  958  8.91%    2.040      2.130       83
half      50%  959  7.15%    2.377      2.480       97
late      70%  956  4.99%    2.900      3.034      117
full      95%  948  5.29%    4.143      4.371      167

With valve short, the engine stalled 7.4 s into stage 4.

Steadiest:   late
Least water: early
Recommended: late

It starts by itself from 226 of 360 positions of the crank, in degrees.
  It failed to move from 0-1, 109-176, 178-182, 299-356, 359.
```

*Swing* is the gap between the slowest and fastest instants, as a share of the mean speed. The
setting with the lowest swing times water per turn is recommended, from among those that aren't
*slow*. A setting is slow if any stage's mean speed is below the governor's band. Only if all that
ran are slow is one of those chosen. If a slow one is passed over that would have won, it's named.

*Needs W* is the burner that would just keep up with a setting's hungriest stage. With a larger one,
the water that a setting saves goes out of the safety valve instead. If it says `over`, the boiler
ran down and the engine was short of steam, so put a larger burner in the file to get the figure.

Positions are measured from where a `crank=0deg` piston is at the head end. One is dead if the crank
hasn't moved from it in 20 s. Two turns count as a start, but an engine that's loaded to its limit
can stop after them. A recommended setting needn't start by itself.

A heavy flywheel can carry too weak an engine through a short script. So `run` and `compare` add a
caution if the stages together are shorter than the time that the flywheel would take to stop
against its `friction` alone, from the greater of the flick and the governor's `speed`. If you see
it, lengthen the script.

A flywheel, or a heavy machine, can also carry the engine through one short stage. So the last
caution names the earliest stage in which the engine was *still losing speed*: its slowest instant
in the last quarter of the stage was over 1% below its slowest in the first three. If you see it,
lengthen that stage. It rules nothing out, and a very gradual loss of speed gets no caution.

`draw` shows the last turn of a stage, for each working end of each cylinder:

```
Cylinder 1, head end, in bar. The mean effective pressure is 0.05.
  1.50 ┤
       │
       │⡀
  1.00 ┤⣿
       │⡏⣇
       │⠗⠺⡤⢄⣀⡀
  0.50 ┤  ⢱⡀ ⠉⠉⠒⠲⠤⢤⣀⣀
       │   ⢳⡀       ⠈⠉⠙⠒⠒⠤⠤⢄⣀⣀⡀
       │    ⠙⣄                ⠉⠉⠉⠒⠒⠒⠦⠤⠤⣀
  0.00 ┤     ⠈⠓⠒⠒⠒⠒⠒⠒⠒⠒⠒⠒⠒⠒⠒⠒⠒⠒⠒⠒⠒⠒⠒⠒⠒⠒⠒⠛⠛⠒⠶⢶⣒⣒⠒⠒⠒⠒⠒⠒⠒⠒⠒⠒⠒⠒⠒⠒⠒⠒⠒⠒⠒⢒⡖⠒
       │                                      ⠈⠉⠙⠒⠒⠤⠤⣄⣀⣀          ⡜
       │                                                ⠉⠉⠉⠓⠒⠒⠢⠤⠤⠴⠁
 -0.50 ┤
       └┬─────────────────────────────┬─────────────────────────────┬
        0                        half stroke                     full
  out → ==============================---------------------------....
 back ← =------......................................................
```

## Comparing on one stage
If only one job needs a steady speed, give `compare` its stage. The stage begins with the engine as
the run-up and the earlier stages left it. Each setting that ran the workshop to the end of that stage
gets a row, whose figures come from that stage alone.

```
$ tmp/steam compare examples/mill.txt --stage 2
These figures are for stage 2.
valve  cutoff  rpm  swing  water g  mg a turn  needs W
short     15%  952  3.72%    0.224      1.412       49
early     35%  962  6.11%    0.294      1.831       64
half      50%  963  4.98%    0.345      2.151       75
late      70%  959  2.17%    0.421      2.631       91
full      95%  952  2.14%    0.600      3.783      130

Steadiest:   full
Least water: short
Recommended: late
Valve short is passed over, since it failed later in the script.
With valve short, the engine stalled 7.4 s into stage 4.

It starts by itself from 226 of 360 positions of the crank, in degrees.
  It failed to move from 0-1, 109-176, 178-182, 299-356, 359.
```

The whole script is still run, and takes as long. A setting that fails later keeps its row, and may
be the steadiest or use the least water, but it's never recommended, and you're told what went wrong.
*Slow* and the cautions still cover the whole script, though the burner's looks only at how it ends.
*Needs W* is for the chosen stage, so the rest of the script may need more.

## How much is in reserve, and what size to build
`compare` takes no account of reserve, so an engine that it recommends may have little to spare.

```
$ tmp/steam reserve examples/mill.txt
valve  reserve  gives way
short     none  stalled
early      70%  hammer jammed
half       70%  hammer jammed
late       70%  hammer jammed
full        0%  short of steam
```

A setting *copes* unless one of these applies, and the first that does is what *gives way*:
1. It `stalled`, `ran away` or `boiled dry`, or a machine `jammed` or `slipped`.
2. It's `short of steam`: its *needs W* says `over`, or is more than the burner.
3. It's `slow`.

Every machine's `torque` is raised by 0%, 10% and so on up to 100%, while grip and friction stay.
The *reserve* is the step before the first at which the setting doesn't cope, or `none` if that's
the file's own load. Both commands refuse a torque over 25000mNm, since it couldn't be doubled. If
any setting copes, the cautions about coasting and losing speed follow the table where they apply.
The second is for the earliest such stage of any setting that copes, at the file's own load.

`size FILE PART SIZE...` tries your sizes for `bore`, `stroke`, `pressure`, `burner` or `flywheel`,
which is its mass. Each is read as if you'd typed it into the file, for every cylinder. So a default
port or rod follows it, one that you gave stays, and a size that the file couldn't have is refused.

```
$ tmp/steam size examples/mill.txt bore 7mm 8mm 0.375in 12mm
bore     will do  valve  swing  needs W  reserve  gives way
7mm      no       full   8.43%      106      20%  stalled
8mm      yes      late   7.25%       83      40%  stalled
0.375in  yes      half   7.20%       77      60%  stalled
12mm     yes      late   4.99%      117      70%  hammer jammed

Smallest that will do: bore 8mm, with valve late.

It starts by itself from 218 of 360 positions of the crank, in degrees.
  It failed to move from 0-3, 109-185, 299-359.
```

A setting *will do* if its reserve is at least `--reserve`, which is 0% to 100% in tens and 30% by
default, and its swing is no more than any `--swing`, such as `--swing 5%`. Larger isn't always
better, so every size gets a row. That shows the setting that `compare` would recommend from those
that will do, or else from those with the most reserve. If none ran the workshop, it shows the first.
Swing, *needs W* and the starting positions are those at the file's own load. So are the cautions
about coasting and losing speed, which are for the size and valve that are named.

## The workshop file
Start from a copy of [examples/mill.txt](examples/mill.txt). Each line is a part and its settings,
and `#` begins a comment. Every number has its unit: `mm` or `in`; `g`, `kg` or `oz`; `bar` or `psi`;
`mNm` or `ozin`; `s` or `min`; `ml`, `W`, `N`, `rpm`, `deg` or `%`. A number that's out of range is
refused, with its range. Settings with no default are required.

| Line | Setting | Meaning | Default |
|-|-|-|-|
| `boiler` | `water` | what it's filled with | |
| | `burner` | the heat that reaches the water | |
| | `pressure` | where the safety valve lifts. Every run begins there | |
| | `shell` | the weight of its copper | twice the water's, or at least 10g |
| `cylinder`, up to 8 | `bore`, `stroke` | | |
| | `acting` | `single` or `double` | `double` |
| | `crank` | the flywheel's angle when this piston is at the head end | 0deg |
| | `rod` | the connecting rod's length | 2.5 strokes |
| | `port` | the diameter of the steam passage | a sixth of the bore |
| | `clearance` | the space at dead center, against the swept volume | 10% |
| | `condensation` | how much incoming steam the walls turn to water | 40% |
| `flywheel` | `mass`, `diameter` | of a spoked wheel | |
| | `friction` | the torque that just turns the engine, with no belts | |
| `governor` | `speed` | the middle of its band | |
| | `band` | the spread of speed from wide open to shut | 20% |
| | `throttle` | the throttle's bore | |
| `machine NAME`, up to 16 | `action` | `hammer` lifts and drops, `saw` cuts on one stroke, `press` has one sharp peak, and `steady` suits a drill or a lathe | |
| | `torque` | the peak, at the machine's own shaft | |
| | `drive`, `pulley` | the pulleys' diameters, on the crankshaft and the machine | |
| | `grip` | the pull at which the belt slips | |
| | `mass` | its moving parts, as if they were at its pulley's rim | |
| `valve NAME`, one for each setting to try | `cutoff` | where in the stroke the steam is shut off | |
| | `lead` | how far before dead center it's let in | 0deg |
| | `release` | where the exhaust opens | 95%, or a later cutoff |
| | `compression` | how much of the return is left when it shuts | 10% |
| `start`, optional | `flick` | the speed that a finger gives the flywheel, at 0 degrees. With 0rpm, it has to start by itself from there | 300rpm |
| | `run-up` | time to settle before the script | as long as it gathers speed |
| `run TIME MACHINES...` | | a stage of the load script, with those machines' belts on | |

With no `run-up`, each run of a setting has 5 s, and then 5 s more for as long as the engine is
*gathering speed*, up to 2 min in all. It's gathering speed if its fastest instant in the last
second is over 0.5% above its fastest before that. An engine that settles very slowly gains less
than that, or takes longer, so it needs its own `run-up`. One that you give is kept exactly.

## How far to trust it
The steam is saturated, valves snap open and shut, nothing leaks, and friction doesn't change with
speed. It hasn't been measured against a real engine, so trust its comparisons more than its exact
figures.

**Proved,** whenever the program gives an answer:
- The water in the boiler, the cylinders and the exhaust adds up to exactly what was filled, and
  none of them holds less than nothing.
- A setting is recommended only if it ran the workshop, with its crank moving forward in every step
  of the run-up and the script. That run-up is exactly the file's, if it gives one, and otherwise a
  multiple of 5 s, up to 2 min.
- `compare` judges a setting to have run the workshop exactly if it finished every stage, with no
  machine jammed or losing over a quarter of a stage's turns.
- An engine is said to have stalled, run away or boiled dry only if it did. A jam or a slip that's
  reported is from the earliest stage with either, and a jam comes first.
- If any setting ran the workshop, `compare` recommends one, and it's slow only if all that ran are.
  No other that ran is steadier or thriftier while no worse at either, except a slow one
  that's passed over.
- All of that holds with `--stage` too, where steadier and thriftier mean in that stage. A setting
  has figures exactly if it finished that stage with no jam or bad slip so far, and they're worked
  out from that stage's record alone.
- A setting coped at its reserve, and at every step below. Unless that's 100%, it doesn't cope at
  the next step, and what's said to give way there is the first thing in the list above that
  applies. Each step raises the torques and changes nothing else, on any number of cores.
- A size will do exactly if one of its settings has the reserve and the swing that you asked for.
  The one that's named is the first of the smallest that will do, and none is named only if none
  will. With the valve that's named, it kept turning, and coped at each step that you asked for.
- A starting position is called dead exactly if the crank, let go from rest there, never gets a
  degree away in 20 s. The tries have the first stage's belts on, even with `--stage`.
- No belt ever pulls harder than its grip.
- Stepping through a stage or a starting try allocates nothing, even to record a graph. Saving a
  stage's results does allocate.

The program takes shortcuts for speed, such as the *cruise* that's described below, and those rules
hold with them. This much more is proved of the shortcuts:
- One step of a cruise's boiler or cylinders gives the same water and torque as an ordinary step, or
  else hands the work back. As it moves steam in and out of a cylinder, no sum overflows, and no
  vessel gives up more than it holds.
- Outside a cruise, a turning flywheel loses to each belt just what the belt gives its machine.

The lemmas behind these are in src/proofs/, and their saved searches are in proofs/found/.

**Only tested:**
- The physics, against a published steam table, the textbook indicator diagram, dead positions worked
  out by hand, and a separate model in floats. That agrees to 1% at 2 bar, for one to three
  cylinders, single or double acting, through a script of every kind of machine.
- That the engine in the proofs is the one in the file: its sizes, its valve timing, the bottom of
  its governor's band, each machine's load and grip, and which belts are on.
- The record of each stage, which the proved judgments rest on: its water use, its slowest and
  fastest instants, its last pressure, and each machine's turns and last speed.
- That a run-up ends just when the engine stops gathering speed, and which stage each command says
  was still losing speed. Both are checked against the plain engine's speed at every instant.
- That a stopped machine that's used again does what a new one would, and any other carries on.
- Turning a stage's water use into the watts of *needs W*.
- That settings are ranked by swing times water per turn, in `compare` and in a row of `size`, and
  that a tie goes to the first.
- Telling an engine that started from one that only moved, and finding the moment when one with no
  flick sets off.
- That whole runs with the shortcuts give exactly the answers of the plain engine in
  src/plain.tests, on generated workshops for about four seconds each, and on both sides of a
  cruise's limits.
- That `reserve` and `size` print what `compare` does for a file that's edited by hand
  (src/by_hand.tests), and that `compare --stage` agrees with `run` (src/one_stage.tests).
- That the program works only in integers. Floats fill the tables while it's built, and
  test/integers_only.sh looks for them in the machine code of every module, if objdump is installed.
- Reading the file, the sizes and the options, the exit codes, and all that's printed and drawn.
  That includes the cautions, `Steadiest` and `Least water`, which settings are named as passed over,
  that each failure is told, which of two faulty machines is named, and that the dead positions
  shown are the named setting's.

**Checked as it runs:** everywhere else, that no integer overflows and no vessel gives up more water
than it holds. Either would stop the program. Tests try mixtures of the extreme sizes.

## Speed
A minute of the mill example takes under a tenth of a second for each setting, and `compare` uses
every core. Each command needs about 2.5 MB. To time a whole filling of the boiler, run
`PROGRAM=tmp/steam sh bench/load.sh`, which takes about 18 s on four cores.

`reserve` runs the script up to eleven times for each setting, and `size` does that for each size.
Both use every core. The mill's reserves take about half a second on four.

A starting try that neither gets going nor settles takes all of its 20 s, so listing the dead
positions of an odd engine can take some seconds.

There are two ways to step the engine, with the same answers. `Engine.step` takes any step of any
engine. A *cruise* (src/cruise.stet) is quicker, and takes thousands of steps at a time while an
engine keeps turning forward. It's for a toy's sizes, which are at most 67 ml swept by a cylinder and
134 ml in all, and less at high pressures. A change to the physics may have to be made in both, and
in the plain engine that the tests compare them with.
