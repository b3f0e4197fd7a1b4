# Reviews

## 2027-01-09, at d98a1df
One small bug, in what `compare --stage` says. I found no panic, no lost water and no wrong
recommendation.

### What I tried
- About 2,500 random workshops, from toy sizes to the ends of every range, through `reserve` and
  `draw`. A fifth of them also went through `compare`, `compare --stage` and `run` for each setting.
  The printed water added up, rows matched `run`, and only settings that ran were recommended.
- Odd files: CRLF, Latin-1, UTF-16, empty, a folder, a pipe, the same file twice, odd names, and
  numbers with commas, exponents or many digits. Also bad options, and full or closed output.
- Large files: a two-hour stage at 8,500 rpm with 50:1 belts, 30,000 stages, and 2,000 settings.
  Each took under 10 s.
- Flicks from 0rpm up, starts near the greatest load, and a burner of just *needs W*.

### Bug: with `--stage`, a slow setting that would have won isn't always named
Add `valve trim cutoff=18% lead=20deg` to examples/mill.txt, and run `compare FILE --stage 2`.

    short     15%  952  3.72%    0.224      1.412       49
    late      70%  959  2.17%    0.421      2.631       91
    trim      18%  958  3.42%    0.253      1.584       55

- **Right answer:** it includes `Valve trim scores better, but it ran below the governor's band.`
  The README says "If a slow one is passed over that would have won, it's named." `trim` runs the
  whole workshop, and has the best score of those that do: 5.42, against 5.71 for `late`. It loses
  only because it averages 518 rpm in stage 4, which this table doesn't show.
- **What it did:** it recommends `late`, which is right, and explains `short`, but says nothing of
  `trim`. Delete the `short` line from the file, and the line about `trim` appears.

### For the owner to decide
These look deliberate, but each could mislead a builder.

1. **`size` can name an engine that can't drive the load.** The README warns that a flywheel can
   carry one short stage, with no caution. For this file, `size FILE bore 12mm 7mm` says that 7mm
   will do, with 60% in reserve. With `run 10s lathe`, even the 12mm engine stalls after 3.8 s.

       boiler water=150ml burner=170W pressure=2bar
       cylinder bore=12mm stroke=16mm
       flywheel mass=2kg diameter=150mm friction=6mNm
       governor speed=900rpm throttle=1.2mm
       machine lathe action=steady torque=300mNm drive=20mm pulley=20mm grip=50N mass=100g
       valve late cutoff=70% lead=4deg
       start flick=900rpm
       run 3min
       run 0.5s lathe

2. **A heavy machine can carry a whole script, with no coasting caution.** Take the mill's boiler,
   cylinder, flywheel and governor, and add these lines. `compare` recommends `late` with no
   caution. With `run 2min wheel lathe`, it stalls after 50.6 s.

       machine wheel action=steady torque=1mNm drive=100mm pulley=100mm grip=1N mass=5kg
       machine lathe action=steady torque=110mNm drive=20mm pulley=20mm grip=50N mass=100g
       valve late cutoff=70% lead=4deg
       start run-up=2min
       run 1s wheel
       run 10s wheel lathe

3. **`Least water` can be a setting that stalls, with no word of it.** `compare examples/mill.txt
   --stage 3` says `Least water: short`, and never says that `short` stalls in stage 4.
4. **A large boiler hides a weak burner.** With `water=1500ml burner=0W` in the mill, `compare`
   recommends `late` with no caution and no `over`. The only sign is a *needs W* of 117.
5. **A very short stage gives figures that mean little.** In the mill, set `speed=300rpm` and change
   the second stage to `run 0.1s hammer`. With `--stage 2`, `half` is recommended, with `needs W` of
   0. And `short` shows 0.820 `mg a turn`, which is the water for just over half a turn. Neither the
   README nor NOTES.md says that less than a turn is charged as a whole one.
6. **Dead positions are for the first stage's belts, whatever `--stage` says.** The mill's first
   stage has none on, and `late` starts from 226 positions. With all four on, it starts from 209.
   The output doesn't say which load it's for.

## 2027-01-09, second review, at 177988a
One cosmetic bug, in `draw`, and six more gaps. The first two gaps can change what a builder is told
to build, with no warning. I found no panic. The code is as it was, so all of the above is still open.

### What I tried
- 800 random workshops through `draw`, about half of them with no flick. Reversing the machines,
  adding an unused one and cutting each stage in two changed no diagram. 200 of them also went
  through `run`, and 80 through `size`, for `stroke`, `pressure`, `burner` and `flywheel`.
- Work done against steam used, for 79 engines that held a fairly steady speed. None beat Carnot's
  limit, except two that were coasting.
- Small changes to a script: a stage that's a moment longer, a machine that's used again after a
  rest, a run-up that's too short, a boiler that recovers, and one that's nearly dry.
- Odd sizes and options for `size`, one core against four, a link, and the output fed back in.
- Slow starting tries. With 8 cylinders and 16 machines, `run` took 11 s on four cores.

### Bug: `draw` sometimes leaves the lead off the valve's strip
Run `draw examples/mill.txt --valve half --stage 3`, which is the README's own example.

    head end:  back ← -------......................................................
    rod end:   back ← =------......................................................

- **Right answer:** both begin with `=`. `half` has `lead=4deg`, so each end is open to steam as its
  piston comes home.
- **What it did:** it shows the head end shut until dead center, as if it had no lead. Change stage 3
  from `10s` to `10.01s`, and the `=` appears. One was missing for 13 of the 200 lengths from 10s to
  10.199s.

### For the owner to decide
Each of these follows the rules as they're written. They're numbered on from the list above.

7. **When a machine is used again after a rest, luck can decide the recommendation and the
   reserve.** It restarts wherever it coasted to a stop. If its peak load is more than its belt can
   pull, it jams from some positions and not from others, and the valve setting gets the blame. In
   the mill, give the saw `grip=2.5N`, and add `run 30s saw` at the end. Then vary stage 4:

       stage 4  saw jammed in stage 6 with  recommended
       30s      early, late, full           half
       32s      early                       late
       35s      half, late, full            early

   The mill's own press is such a machine. Just add `run 30s press` to the mill, and `size FILE bore
   12mm` says that it will do, with 30% in reserve. With stage 4 at `30.1s`, it says `None of these
   will do`, with 10%. With `grip=8N` on the press, the reserve is 70% both times. Should there be a
   caution for a belt that can't start its machine from every position?
8. **A run-up that's too short for the flywheel spoils the comparison, and may get no caution.** In
   the mill, set the flywheel to `mass=2kg diameter=150mm`, and stage 4 to `3min`. The default 5 s
   leaves the engine still gathering speed in stage 1, and that counts as swing. `compare` recommends
   `full`, which uses the most water and has 0% in reserve, with no caution. `size FILE flywheel 1kg
   2kg 3kg --swing 1.2%` says that none will do, and gives 2kg a swing of 11.94%. Add
   `start run-up=1min`, and `half` is recommended, and 2kg will do, with 1.08%.
9. **The burner's caution covers only the end of the script.** The README says that with `--stage`,
   "the cautions still cover every stage". In examples/twin.txt, keep only valve `early`, and change
   the last stage to `run 3min`. The boiler falls from 2.07 to 1.57 bar in stage 2, and then recovers.
   `compare FILE --stage 1` shows a *needs W* of 66 for the 75W burner, with no `over` and no caution.
10. **The caution about speed gives the first slow stage, and not the worst.** Give the mill only
    `valve trim cutoff=18% lead=20deg`, and the stages `run 20s hammer saw grinder` and `run 30s
    hammer saw grinder press`. `compare` cautions that it averaged 805 rpm in stage 1, which is 5 rpm
    below the band. It doesn't say that it averaged 508 rpm in stage 2.
11. **The same work passes or fails by how it's cut into lines.** The turns that a machine loses in
    getting up to speed count as slip. In the mill, give the grinder `grip=0.51N`. `compare`
    recommends `late`, with no word of the 21% slip that `run` shows. Write stage 4 as two lines of
    `15s`, and no setting runs the workshop.
12. **`draw`'s one turn can be far from typical.** A geared-down machine's load takes several turns
    to come round. For the README's example, the head end's mean effective pressure is 0.05 bar.
    With stage 3 at `10.1s`, it's 0.69 bar. Nothing says that the turns differ so much.
