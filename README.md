# Model Steam Workshop

This program tells you whether the next model steam engine that you build will run a whole toy
workshop, and which valve setting to give it. You describe the engine, its machines and their work in
a small text file. The program then steps the boiler, valves, flywheel, governor and slipping belts
through that work, 20,000 times for each simulated second.

## Choosing a valve setting
First describe your workshop. This file is [examples/mill.txt](examples/mill.txt), and you can start
from a copy of it.

```
# A small mill engine with one double-acting cylinder, and four machines.
boiler    water=150ml burner=170W pressure=2bar
cylinder  bore=12mm stroke=16mm
flywheel  mass=350g diameter=90mm friction=6mNm
governor  speed=900rpm throttle=1.2mm

machine hammer  action=hammer torque=60mNm drive=10mm pulley=40mm grip=5N mass=60g
machine saw     action=saw    torque=40mNm drive=14mm pulley=28mm grip=5N mass=80g
machine grinder action=steady torque=4mNm  drive=20mm pulley=16mm grip=1N mass=120g
machine press   action=press  torque=90mNm drive=10mm pulley=50mm grip=3N mass=900g

valve short  cutoff=15% lead=4deg
valve early  cutoff=35% lead=4deg
valve half   cutoff=50% lead=4deg
valve late   cutoff=70% lead=4deg
valve full   cutoff=95% compression=0%

run 5s
run 10s hammer
run 10s hammer saw
run 30s hammer saw grinder press
run 5s  grinder
```

The first four parts make up the engine. Each `machine` is driven by a belt, and each `valve` is
a setting to try. The `run` lines are the *load script*. Each of them is a *stage*, which has a
length and names the machines whose belts are on. Before the script, the engine gets a flick and a
*run-up*, in which it gathers speed.

Build the program, from this folder:

    stet build -o tmp/steam

Then `compare` runs the script with every setting, and recommends one.

```
$ tmp/steam compare examples/mill.txt
valve  cutoff  rpm  swing  water g  mg a turn  needs W
early     35%  958  8.91%    2.040      2.130       83
half      50%  959  7.15%    2.377      2.480       97
late      70%  956  4.99%    2.900      3.034      117
full      95%  948  5.29%    4.143      4.371      167

With valve short, the engine stalled 7.4 s into stage 4.

Steadiest:   late
Least water: early
Recommended: late

It starts by itself from 226 of 360 positions of the crank, in degrees.
  It failed to move from 0-1, 109-176, 178-182, 299-356, 359.
```

Here `short` stalled, the other four ran the workshop, and `late` is the one to use.

### Reading the answer
A setting has a row if it *ran the workshop*. It hasn't done that if the engine stalled, ran away or
boiled dry. Even an engine that keeps turning hasn't run the workshop if a machine *jammed*, which is
to stand still with its belt on at the end of a stage, or if one *slipped* badly, which is to lose
over a quarter of a stage's turns.

*Swing* is the gap between the slowest and fastest instants, as a share of the mean speed. *Water g*
is the water that the script took, and *mg a turn* is the same for each turn of the crank.

The setting with the lowest swing times water per turn is recommended, from among those that aren't
*slow*. A setting is slow if any stage's mean speed is below the governor's band. Only if all that
ran are slow is one of those chosen. If a slow one is passed over that would have won, it's named.

*Needs W* is the burner that would just keep up with a setting's hungriest stage. With a larger one,
the water that a setting saves goes out of the safety valve instead. If it says `over`, the boiler
ran down and the engine was short of steam, so put a larger burner in the file to get the figure.

The last lines list the recommended setting's *dead* positions, from which the crank hasn't moved in
20 s. Positions are measured from where a `crank=0deg` piston is at the head end, and they're tried
with the first stage's belts on, even with `--stage`. Two turns count as a start, but an engine
that's loaded to its limit can stop after them. A recommended setting needn't start by itself.

### Cautions
An engine that ran the workshop may get any of four cautions from `compare` and `run`, in this order.
None of them rules a setting out.

1. **It was slow.** This caution names the first slow stage, which needn't be the worst.
2. **The burner didn't keep up.** The boiler ended the script more than a tenth below its pressure.
   This caution looks only at how the script ends.
3. **The flywheel could coast for longer than the script.** A heavy flywheel can carry too weak an
   engine through a short script. So there's a caution if the stages together are shorter than the
   time that the flywheel would take to stop against its `friction` alone, from the greater of the
   flick and the governor's `speed`. If you see it, lengthen the script.
4. **The engine was still losing speed.** A flywheel, or a heavy machine, can also carry the engine
   through one short stage. So this caution names the earliest stage whose slowest instant in its
   last quarter was over 1% below its slowest in the first three. If you see it, lengthen that stage.
   A very gradual loss of speed gets no caution.

### What can mislead you
- A large boiler can hide a weak burner, since it stores enough heat to get through the script with
  no caution. The only sign is a *needs W* that's more than your burner.
- Less than a turn is charged as a whole one in *mg a turn*, so a very short stage's figures mean
  little.
- The turns that a machine loses in getting up to speed count as slip, so a short stage can fail
  where a long one passes.

## The other commands
### Comparing on one stage
If only one job needs a steady speed, give `compare` its stage. The stage begins with the engine as
the run-up and the earlier stages left it. Each setting that ran the workshop to the end of that stage
gets a row, whose figures come from that stage alone.

```
$ tmp/steam compare examples/mill.txt --stage 2
These figures are for stage 2.
valve  cutoff  rpm  swing  water g  mg a turn  needs W
short     15%  952  3.72%    0.224      1.412       49
early     35%  962  6.11%    0.294      1.831       64
half      50%  963  4.98%    0.345      2.151       75
late      70%  959  2.17%    0.421      2.631       91
full      95%  952  2.14%    0.600      3.783      130

Steadiest:   full
Least water: short
Recommended: late
Valve short is passed over, since it failed later in the script.
With valve short, the engine stalled 7.4 s into stage 4.

It starts by itself from 226 of 360 positions of the crank, in degrees.
  It failed to move from 0-1, 109-176, 178-182, 299-356, 359.
```

The whole script is still run, and takes as long. A setting that fails later keeps its row, and may
be the steadiest or use the least water, but it's never recommended, and you're told what went wrong.
*Slow* and the cautions still cover the whole script. *Needs W* is for the chosen stage, so the rest
of the script may need more.

### Looking at one setting
`run` shows each stage's speeds and belt slip, a graph of the speed, where the water went, and the
dead positions. It uses the setting that you name, or else the first in the file.

    tmp/steam run examples/twin.txt --valve late

### Drawing the pressure through each stroke
`draw` shows the last turn of a stage, for each working end of each cylinder. Unless you choose, it
uses the first setting, and the last of the stages that have the most machines. The graphs of `draw`
and `run` need a terminal that shows Unicode.

```
$ tmp/steam draw examples/mill.txt --valve half --stage 3
This is the last turn of stage 3, with valve half.
Under each diagram is the valve:  = steam   - shut   . exhaust

Cylinder 1, head end, in bar. The mean effective pressure is 0.05.
  1.50 ┤
       │
       │⡀
  1.00 ┤⣿
       │⡏⣇
       │⠗⠺⡤⢄⣀⡀
  0.50 ┤  ⢱⡀ ⠉⠉⠒⠲⠤⢤⣀⣀
       │   ⢳⡀       ⠈⠉⠙⠒⠒⠤⠤⢄⣀⣀⡀
       │    ⠙⣄                ⠉⠉⠉⠒⠒⠒⠦⠤⠤⣀
  0.00 ┤     ⠈⠓⠒⠒⠒⠒⠒⠒⠒⠒⠒⠒⠒⠒⠒⠒⠒⠒⠒⠒⠒⠒⠒⠒⠒⠒⠒⠛⠛⠒⠶⢶⣒⣒⠒⠒⠒⠒⠒⠒⠒⠒⠒⠒⠒⠒⠒⠒⠒⠒⠒⠒⠒⢒⡖⠒
       │                                      ⠈⠉⠙⠒⠒⠤⠤⣄⣀⣀          ⡜
       │                                                ⠉⠉⠉⠓⠒⠒⠢⠤⠤⠴⠁
 -0.50 ┤
       └┬─────────────────────────────┬─────────────────────────────┬
        0                        half stroke                     full
  out → ==============================---------------------------....
 back ← =------......................................................

Cylinder 1, rod end, in bar. The mean effective pressure is 0.19.
  1.50 ┤
       │
       │⡀
  1.00 ┤⣿
       │⣏⣇⣀⣀⡀
       │⠁⠸⡀ ⠉⠉⠓⠒⠲⠤⢤⣀⣀
  0.50 ┤  ⢳⡀         ⠉⠉⠓⠒⠲⠤⠤⣄⣀⣀⡀
       │   ⢳⡀                  ⠉⠉⠉⠒⠒⠒⠦⠤⣄⡀
       │    ⠹⣄                          ⠈⠙⠲⠤⣄⣀
  0.00 ┤     ⠈⠓⠒⠒⠒⠒⠒⠒⠒⠒⠒⠒⠒⠒⠒⠒⠒⠒⠒⠒⠒⠒⠒⠒⠒⠒⠒⠒⠒⠒⠒⠒⠚⠛⠓⠒⠶⠶⣖⣒⡒⠒⠒⠒⠒⠒⠒⠒⠒⠒⠒⠒⠒⢒⠖⠒
       │                                             ⠉⠉⠙⠒⠒⠦⠤⠤⣀⣀⣀ ⢀⠎
       │                                                        ⠉⠉
 -0.50 ┤
       └┬─────────────────────────────┬─────────────────────────────┬
        0                        half stroke                     full
  out → ==============================---------------------------....
 back ← =------......................................................
```

The one turn that's shown needn't be typical, since a geared-down machine's load takes several turns
to come round.

### Finding how much is in reserve
`compare` takes no account of reserve, so an engine that it recommends may have little to spare.
`reserve` finds how much more load each setting copes with.

```
$ tmp/steam reserve examples/mill.txt
valve  reserve  gives way
short     none  stalled
early      70%  hammer jammed
half       70%  hammer jammed
late       70%  hammer jammed
full        0%  short of steam
```

A setting *copes* unless one of these applies, and the first that does is what *gives way*:
1. It `stalled`, `ran away` or `boiled dry`, or a machine `jammed` or `slipped`.
2. It's `short of steam`, which means that its *needs W* says `over`, or is more than the burner.
3. It's `slow`.

Every machine's `torque` is raised by 0%, 10% and so on up to 100%, while grip and friction stay.
The *reserve* is the rise before the first at which the setting doesn't cope, or `none` if it doesn't
cope with the file's own load. Both `reserve` and `size` refuse a torque over 25000mNm, since it
couldn't be doubled.

If any setting copes, the cautions about coasting and losing speed follow the table where they apply.
The second is for the earliest such stage of any setting that copes, at the file's own load.

### Finding what size to build
`size FILE PART SIZE...` finds the smallest of your sizes that will do. The part is `bore`, `stroke`,
`pressure`, `burner` or `flywheel`, which is its mass. Each size is read as if you'd typed it into
the file, for every cylinder. So a default port or rod follows it, one that you gave stays, and a
size that the file couldn't have is refused.

```
$ tmp/steam size examples/mill.txt bore 7mm 8mm 0.375in 12mm
bore     will do  valve  swing  needs W  reserve  gives way
7mm      no       full   8.43%      106      20%  stalled
8mm      yes      late   7.25%       83      40%  stalled
0.375in  yes      half   7.20%       77      60%  stalled
12mm     yes      late   4.99%      117      70%  hammer jammed

Smallest that will do: bore 8mm, with valve late.

It starts by itself from 218 of 360 positions of the crank, in degrees.
  It failed to move from 0-3, 109-185, 299-359.
```

A setting *will do* if its reserve is at least `--reserve`, which is 0% to 100% in tens and 30% by
default, and its swing is no more than any `--swing`, such as `--swing 5%`. Larger isn't always
better, so every size gets a row. That shows the setting that `compare` would recommend from those
that will do, or else from those with the most reserve. If none ran the workshop, it shows the first.
Swing, *needs W* and the starting positions are those at the file's own load. So are the cautions
about coasting and losing speed, which are for the size and valve that are named.

### Exit codes
The program exits with 0 if the engine ran the workshop, 1 if it didn't, 2 for a mistake in the
command or the file, and 3 if its output was lost. `reserve` exits with 0 only if some setting copes,
and `size` only if some size will do.

### How long they take
A minute of the mill takes under a tenth of a second for each setting, and each command needs about
2.5 MB. `reserve` runs the script up to eleven times for each setting, and `size` does that for each
size. Those two and `compare` use every core, and the mill's reserves take about half a second on
four.

A starting try that neither gets going nor settles takes all of its 20 s, so listing the dead
positions of an odd engine can take some seconds.

## The workshop file's settings
Each line is a part and its settings, and `#` begins a comment. Every number has its unit: `mm` or
`in`; `g`, `kg` or `oz`; `bar` or `psi`; `mNm` or `ozin`; `s` or `min`; `ml`, `W`, `N`, `rpm`, `deg`
or `%`. A number that's out of range is refused, with its range. Settings with no default are
required.

| Line | Setting | Meaning | Default |
|-|-|-|-|
| `boiler` | `water` | what it's filled with | |
| | `burner` | the heat that reaches the water | |
| | `pressure` | where the safety valve lifts. Every run begins there | |
| | `shell` | the weight of its copper | twice the water's, or at least 10g |
| `cylinder`, up to 8 | `bore`, `stroke` | | |
| | `acting` | `single` or `double` | `double` |
| | `crank` | the flywheel's angle when this piston is at the head end | 0deg |
| | `rod` | the connecting rod's length | 2.5 strokes |
| | `port` | the diameter of the steam passage | a sixth of the bore |
| | `clearance` | the space at dead center, against the swept volume | 10% |
| | `condensation` | how much incoming steam the walls turn to water | 40% |
| `flywheel` | `mass`, `diameter` | of a spoked wheel | |
| | `friction` | the torque that just turns the engine, with no belts | |
| `governor` | `speed` | the middle of its band | |
| | `band` | the spread of speed from wide open to shut | 20% |
| | `throttle` | the throttle's bore | |
| `machine NAME`, up to 16 | `action` | `hammer` lifts and drops, `saw` cuts on one stroke, `press` has one sharp peak, and `steady` suits a drill or a lathe | |
| | `torque` | the peak, at the machine's own shaft | |
| | `drive`, `pulley` | the pulleys' diameters, on the crankshaft and the machine | |
| | `grip` | the pull at which the belt slips | |
| | `mass` | its moving parts, as if they were at its pulley's rim | |
| `valve NAME`, one for each setting to try | `cutoff` | where in the stroke the steam is shut off | |
| | `lead` | how far before dead center it's let in | 0deg |
| | `release` | where the exhaust opens | 95%, or a later cutoff |
| | `compression` | how much of the return is left when it shuts | 10% |
| `start`, optional | `flick` | the speed that a finger gives the flywheel, at 0 degrees. With 0rpm, it has to start by itself from there | 300rpm |
| | `run-up` | time to settle before the script | as long as it gathers speed |
| `run TIME MACHINES...` | | a stage of the load script, with those machines' belts on | |

With no `run-up`, each run of a setting has 5 s, and then 5 s more for as long as the engine is
*gathering speed*, up to 2 min in all. It's gathering speed if its fastest instant in the last
second is over 0.5% above its fastest before that. An engine that settles very slowly gains less
than that, or takes longer, so it needs its own `run-up`. One that you give is kept exactly.

A machine that's standing still when its belt goes back on starts from the beginning of its cycle,
as if you'd turned it back by hand. A real one may jam if it's restarted elsewhere in its cycle. One
that's still coasting, or whose belt stayed on, carries on from where it is.

## How far to trust it
The steam is saturated, valves snap open and shut, nothing leaks, and friction doesn't change with
speed. The program hasn't been measured against a real engine, so trust its comparisons more than its
exact figures.

### What is proved
These hold for every workshop, whenever the program gives an answer.
- The water in the boiler, the cylinders and the exhaust adds up to exactly what was filled, and
  none of them holds less than nothing.
- A setting is recommended only if it ran the workshop, with its crank moving forward at every
  instant of the run-up and the script. That run-up is exactly the file's, if it gives one, and
  otherwise a multiple of 5 s, up to 2 min.
- `compare` judges a setting to have run the workshop exactly if it finished every stage, with no
  machine jammed or losing over a quarter of a stage's turns.
- An engine is said to have stalled, run away or boiled dry only if it did. A jam or a slip that's
  reported is from the earliest stage with either, and a jam comes first.
- If any setting ran the workshop, `compare` recommends one, and it's slow only if all that ran are.
  No other that ran is steadier or thriftier while no worse at either, except a slow one that's
  passed over.
- All of that holds with `--stage` too, where steadier and thriftier mean in that stage. A setting
  has figures exactly if it finished that stage with no jam or bad slip so far, and they're worked
  out from what was measured in that stage alone.
- A setting coped at its reserve, and at every rise below it. Unless that's 100%, it doesn't cope at
  the next rise, and what's said to give way there is the first thing in the list that applies. Each
  rise raises the torques and changes nothing else, however many cores your computer has.
- A size will do exactly if one of its settings has the reserve and the swing that you asked for.
  The one that's named is the first of the smallest that will do, and none is named only if none
  will. With the valve that's named, it kept turning, and coped at each rise that you asked for.
- A starting position is called dead exactly if the crank, let go from rest there, never gets a
  degree away in 20 s.
- No belt ever pulls harder than its grip.

### What is only tested
- The physics is tested against a published steam table, the textbook indicator diagram, dead
  positions worked out by hand, and a second model that was written separately. That model agrees to
  1% at 2 bar, for one to three cylinders, single or double acting, through a script of every kind
  of machine.
- It's only tested that the engine in the proofs is the one in your file, with its sizes, its valve
  timing, the bottom of its governor's band, each machine's load and grip, and the right belts on.
- The proved judgments rest on what's measured in each stage, and that measuring is only tested. It
  covers the water used, the slowest and fastest instants, the last pressure, and each machine's
  turns and last speed.
- It's only tested that a run-up ends just when the engine stops gathering speed, and that each
  command names the right stage as still losing speed. Both are checked against the engine's speed at
  every instant.
- It's only tested that a stopped machine that's used again does what a new one would, and that any
  other carries on.
- Turning a stage's water use into the watts of *needs W* is only tested.
- It's only tested that settings are ranked by swing times water per turn, in `compare` and in a row
  of `size`, and that a tie goes to the first.
- Telling an engine that started from one that only moved is only tested, and so is finding the
  moment when one with no flick sets off.
- It's only tested that `reserve` and `size` print what `compare` does for a file that's edited by
  hand, and that `compare --stage` agrees with `run`.
- Reading the file, the sizes and the options is only tested. So are the exit codes, and all that's
  printed and drawn. That includes the cautions, `Steadiest` and `Least water`, which settings are
  named as passed over, that each failure is told, which of two faulty machines is named, and that
  the dead positions shown are the named setting's.

### What is checked as it runs
Wherever it isn't proved, the program checks that no number grows too large for it, and that no
vessel gives up more water than it holds. Either would stop the program. Tests try mixtures of the
extreme sizes.

## For programmers
`stet prove --thorough` proves the claims, and `stet test --thorough --scripts` runs the tests.
[NOTES.md](NOTES.md) has the rules that must always hold, and the finer ones that this page leaves
out.

| Job | Where it's done, in src/ |
|-|-|
| Reading the command and the file | main.stet, workshop.stet |
| Stepping the engine | engine.stet and its parts, cruise.stet |
| Running the script, and trying the starts | trial.stet, starts.stet |
| Saying what a run means | judging.stet, burner.stet, cautions.stet |
| Choosing a setting, a reserve or a size | comparison.stet, reserve.stet, sizing.stet |
| Recording, replaying and drawing a turn | indicator.stet, replay.stet, diagram.stet |
| Putting an answer together, and wording it | commands.stet, report.stet |
| Testing whole commands | main.tests, end_to_end/, by_hand.tests, one_stage.tests, losing_speed.tests |

The spec functions, the plain engine in src/plain.tests and the model in floats in src/engine.tests
repeat formulas and numbers on purpose. Keep them apart from the code that they check, or one slip
would change both.

### The cruise
There are two ways to step the engine, with the same answers. `Engine.step` takes any step of any
engine. A *cruise* (src/cruise.stet) is quicker, and takes thousands of steps at a time while an
engine keeps turning forward. It's for a toy's sizes, which are at most 67 ml swept by a cylinder and
134 ml in all, and less at high pressures. A change to the physics may have to be made in both, and
in the plain engine that the tests compare them with.

To time a whole filling of the boiler, run `PROGRAM=tmp/steam sh bench/load.sh`, which takes about
18 s on four cores.

### What else is proved and tested
The proved rules above hold with the cruise and the program's other shortcuts. These are proved too:
- One step of a cruise's boiler or cylinders gives the same water and torque as an ordinary step, or
  else hands the work back. As it moves steam in and out of a cylinder, no sum overflows, and no
  vessel gives up more than it holds.
- Outside a cruise, a turning flywheel loses to each belt just what the belt gives its machine.
- Stepping through a stage or a starting try allocates nothing, even to record a graph. Saving a
  stage's results does allocate.

The lemmas behind the shortcuts are in src/proofs/, and the saved searches are in proofs/found/.

These are only tested:
- Whole runs with the shortcuts give exactly the answers of the plain engine, on generated workshops
  for about four seconds each, and on both sides of a cruise's limits.
- The program works only in integers. Floats fill the tables while it's built, and
  test/integers_only.sh looks for them in the machine code of every module, if objdump is installed.
