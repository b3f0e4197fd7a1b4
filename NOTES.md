# Notes

## Open questions
None.

## Rules that must always hold
1. No water appears or vanishes: what I filled is in the boiler, the cylinders or the exhaust.
2. A valve setting is recommended only if it kept turning through the whole load script, even with
   `--stage`.
3. If any setting ran the workshop, `compare` recommends one. No other that ran it is steadier or
   thriftier while no worse at either, except that a slow one is passed over for one that isn't.
   With `--stage`, "steadier" and "thriftier" mean in that stage.
4. Every starting position where the engine failed to move is listed, and no other is called dead.
5. A belt never pulls harder than its grip. It slips.
6. Stepping the engine uses only integers, and never allocates.
7. A setting that leaves a machine jammed is never recommended, nor said to have run the workshop.
8. I'm never told to use a slow setting when one that isn't slow ran the workshop. A setting is slow
   if any stage's mean speed is below the governor's band, even with `--stage`.
9. I'm never told of a reserve unless the setting coped at that step and every one below it.
10. The size that's named is the smallest of mine that will do. None is named only if none will.
11. Each figure of `reserve` and `size` is what I'd get by editing the file by hand.
12. With `--stage`, each figure in a row of `compare` is from that stage alone, and its rpm and water
    are those that `run` shows for the stage.
13. A stopped machine that's used again behaves just as a new one like it would.
14. `compare` never shows a setting that failed without saying what went wrong.

## Other rules
- A run ends at the first step in which the crank doesn't go forward, the engine passes 10,000 rpm
  or the boiler is empty. Any of those rules a setting out, even during the run-up.
- A machine has jammed if it's standing still, with its belt on, at the end of a stage. Its belt has
  slipped badly if it lost over a quarter of a stage's turns. Either rules a setting out.
- Stalling, running away and boiling dry are reported ahead of those. Otherwise it's the earliest
  stage with either fault, a jam before a slip, and then the machine named first in that stage.
- With `flick=0rpm`, an engine that starts by itself from 0 degrees may first wait for steam or kick
  back, and its run-up begins when it sets off for good. A flick that dies away is a stall.
- The run-up and the starting tries have the first stage's belts on. The run-up isn't scored.
- Each setting, size and step of a reserve finds the length of its own run-up, unless the file gives
  one. It uses water all that time, and the engine can stall or boil dry in it.
- A starting position is dead if the crank never gets a degree from it in 20 s, even if it would
  move later. The engine has started if it gets two turns forward in that time, even after a kick
  backward of under two turns, and even if it then stops. Other cases are listed apart.
- Steadiness and water count equally, so a setting's score is its swing times its water per turn.
- A recommended setting needn't start by itself.
- Of settings that tie, the first in the file wins. If a slow one would have won that way, it's said
  to "score better".
- With `--stage`, a setting has a row if it ran the workshop to the end of that stage. One without a
  row gets the line that it gets without `--stage`, which may be about a stall in a later stage.
- Only a setting that ran the whole workshop is said to "score better". That line comes first, then
  those about each setting that has a row and fails later, in the file's order, and then the
  cautions.
- `compare` lists the dead positions of the recommended setting. `run` lists them for any.
- In the water account, "cylinders" includes the steam chest and condensed water, and "exhaust"
  includes the safety valve. A stage's or a setting's water use leaves the safety valve out.
- A caution doesn't rule a setting out. There's one if a stage's mean speed is below the governor's
  band, and one if the boiler ends more than a tenth below its pressure.
- The coasting caution is for stages that together, without the run-up, are shorter than the
  flywheel's coasting time. That's compared before it's rounded to the nearest second, and with no
  friction it's "for ever".
- `needs W` is rounded up, and leaves out the run-up. It says `over` if the boiler ended any stage
  more than a tenth below its pressure. With `--stage`, only that stage counts.
- In `run`'s table, `bar` is the boiler's pressure at the end of the stage.
- `draw` runs the script only as far as its stage, and its exit code covers just that much. If the
  engine stopped sooner, it draws the last turn before that. If its stage is shorter than a turn,
  the turn that's drawn begins before the stage does.
- Each mark of a valve's strip is how the valve stood as the piston left that column. A `back` strip
  begins with `=` if the setting has any lead, however small.
- Each step of a reserve raises the file's own torques, rounded down to 0.001 mNm. Grip and friction
  stay. The 25000mNm limit of `reserve` and `size` covers a machine that no stage uses, too.
- `needs W` and swing are judged as they're shown. So `needs W` of 65 is more than a 64.9W burner,
  and a swing that's shown as 5.00% meets `--swing 5%`.
- `size` needs a file that's valid as it stands, even in the part that's being sized.
- Sizes are compared as the file reads them: to 0.001 mm, 0.001 g, 0.001 W or 0.00001 bar. Of equal
  ones that will do, the first typed is named.
- A machine's load only resists. A raised hammer never drives the engine backward.
- A number's digits past the sixth decimal place are ignored.
- The ranges of the file's numbers, and the limits of 8 cylinders and 16 machines, come from fitting
  the simulation in 64-bit integers. The spec gives none.
