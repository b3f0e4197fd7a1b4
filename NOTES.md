# Notes

## Open questions
None.

## Rules that must always hold
1. No water appears or vanishes: what I filled is in the boiler, the cylinders or the exhaust.
2. A setting is recommended, or said to have run the workshop, only if it kept turning through the
   whole load script and left no machine jammed, even with `--stage`.
3. If any setting ran the workshop, `compare` recommends one, and never a slow one when one that
   isn't slow ran it. No other that ran it is steadier or thriftier while no worse at either, except
   a slow one that's passed over. With `--stage`, "steadier" and "thriftier" mean in that stage, but
   a setting is still slow if any stage's mean speed is below the governor's band.
4. `compare` never shows a setting that failed without saying what went wrong.
5. With `--stage`, each figure in a row of `compare` is from that stage alone, and its rpm and water
   are those that `run` shows for the stage.
6. Every starting position where the engine failed to move is listed, and no other is called dead.
7. I'm never told of a reserve unless the setting coped with that load and every one below it.
8. The size that's named is the smallest of mine that will do. None is named only if none will.
9. Each figure of `reserve` and `size` is what I'd get by editing the file by hand.
10. A belt never pulls harder than its grip. It slips.
11. A stopped machine that's used again behaves just as a new one like it would.
12. Stepping the engine uses only integers, and never allocates.

## Other rules
These are the ones that neither SPEC.md nor README.md gives.

### Running
- A run ends at the first step in which the crank doesn't go forward, the engine passes 10,000 rpm
  or the boiler is empty. Any of those rules a setting out, even during the run-up, and is reported
  ahead of a jam or a slip. Of two machines with the same fault, the one named first in that stage is
  reported.
- The run-up has the first stage's belts on, and uses water. It counts toward no score or `needs W`.
  Each size and each load of a reserve finds the length of its own, unless the file gives one.
- With `flick=0rpm`, an engine that starts by itself from 0 degrees may first wait for steam or kick
  back, and its run-up begins when it sets off for good. A flick that dies away is a stall.
- In a starting try, two turns forward within the 20 s are a start, even after a kick backward of
  under two turns. A position that's neither a start nor dead is listed apart.
- A machine's load only resists. A raised hammer never drives the engine backward.

### What's printed
- Only a setting that ran the whole workshop is said to "score better", which includes a slow one
  that would have won a tie by coming first in the file. That line comes first, then those about each
  setting that has a row and fails later, in the file's order, and then the cautions.
- With `--stage`, a setting without a row gets the line that it gets without `--stage`, which may be
  about a stall in a later stage.
- In the water account, "cylinders" includes the steam chest and condensed water, and "exhaust"
  includes the safety valve. A stage's or a setting's water use leaves the safety valve out.
- `needs W` is rounded up. It says `over` if the boiler ended any stage more than a tenth below its
  pressure. With `--stage`, only that stage counts.
- The flywheel's coasting time is compared with the script, without the run-up, before it's rounded
  to the nearest second. With no friction it's "for ever".
- In `run`'s table, `bar` is the boiler's pressure at the end of the stage.
- `draw` runs the script only as far as its stage, and its exit code covers just that much. If the
  engine stopped sooner, it draws the last turn before that. If its stage is shorter than a turn,
  the turn that's drawn begins before the stage does.
- Each mark of a valve's strip is how the valve stood as the piston left that column. A `back` strip
  begins with `=` if the setting has any lead, however small.

### Reserves, sizes and numbers
- Each load of a reserve is raised from the file's own torques, and rounded down to 0.001 mNm. The
  25000mNm limit of `reserve` and `size` covers a machine that no stage uses, too.
- `needs W` and swing are judged as they're shown. So `needs W` of 65 is more than a 64.9W burner,
  and a swing that's shown as 5.00% meets `--swing 5%`.
- `size` needs a file that's valid as it stands, even in the part that's being sized.
- Sizes are compared as the file reads them: to 0.001 mm, 0.001 g, 0.001 W or 0.00001 bar.
- A number's digits past the sixth decimal place are ignored.
- The ranges of the file's numbers, and the limits of 8 cylinders and 16 machines, come from fitting
  the simulation in 64-bit integers. The spec gives none.
