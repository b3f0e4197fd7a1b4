# Reviews

## 2027-01-09, at d98a1df
One small bug, in what `compare --stage` says. I found no panic, no lost water and no wrong
recommendation.

### What I tried
- About 2,500 random workshops, from toy sizes to the ends of every range, through `reserve` and
  `draw`. A fifth of them also went through `compare`, `compare --stage` and `run` for each setting.
  The printed water added up, rows matched `run`, and only settings that ran were recommended.
- Odd files: CRLF, Latin-1, UTF-16, empty, a folder, a pipe, the same file twice, odd names, and
  numbers with commas, exponents or many digits. Also bad options, and full or closed output.
- Large files: a two-hour stage at 8,500 rpm with 50:1 belts, 30,000 stages, and 2,000 settings.
  Each took under 10 s.
- Flicks from 0rpm up, starts near the greatest load, and a burner of just *needs W*.

### Bug: with `--stage`, a slow setting that would have won isn't always named
Add `valve trim cutoff=18% lead=20deg` to examples/mill.txt, and run `compare FILE --stage 2`.

    short     15%  952  3.72%    0.224      1.412       49
    late      70%  959  2.17%    0.421      2.631       91
    trim      18%  958  3.42%    0.253      1.584       55

- **Right answer:** it includes `Valve trim scores better, but it ran below the governor's band.`
  The README says "If a slow one is passed over that would have won, it's named." `trim` runs the
  whole workshop, and has the best score of those that do: 5.42, against 5.71 for `late`. It loses
  only because it averages 518 rpm in stage 4, which this table doesn't show.
- **What it did:** it recommends `late`, which is right, and explains `short`, but says nothing of
  `trim`. Delete the `short` line from the file, and the line about `trim` appears.

### For the owner to decide
These look deliberate, but each could mislead a builder.

1. **`size` can name an engine that can't drive the load.** The README warns that a flywheel can
   carry one short stage, with no caution. For this file, `size FILE bore 12mm 7mm` says that 7mm
   will do, with 60% in reserve. With `run 10s lathe`, even the 12mm engine stalls after 3.8 s.

       boiler water=150ml burner=170W pressure=2bar
       cylinder bore=12mm stroke=16mm
       flywheel mass=2kg diameter=150mm friction=6mNm
       governor speed=900rpm throttle=1.2mm
       machine lathe action=steady torque=300mNm drive=20mm pulley=20mm grip=50N mass=100g
       valve late cutoff=70% lead=4deg
       start flick=900rpm
       run 3min
       run 0.5s lathe

2. **A heavy machine can carry a whole script, with no coasting caution.** Take the mill's boiler,
   cylinder, flywheel and governor, and add these lines. `compare` recommends `late` with no
   caution. With `run 2min wheel lathe`, it stalls after 50.6 s.

       machine wheel action=steady torque=1mNm drive=100mm pulley=100mm grip=1N mass=5kg
       machine lathe action=steady torque=110mNm drive=20mm pulley=20mm grip=50N mass=100g
       valve late cutoff=70% lead=4deg
       start run-up=2min
       run 1s wheel
       run 10s wheel lathe

3. **`Least water` can be a setting that stalls, with no word of it.** `compare examples/mill.txt
   --stage 3` says `Least water: short`, and never says that `short` stalls in stage 4.
4. **A large boiler hides a weak burner.** With `water=1500ml burner=0W` in the mill, `compare`
   recommends `late` with no caution and no `over`. The only sign is a *needs W* of 117.
5. **A very short stage gives figures that mean little.** In the mill, set `speed=300rpm` and change
   the second stage to `run 0.1s hammer`. With `--stage 2`, `half` is recommended, with `needs W` of
   0. And `short` shows 0.820 `mg a turn`, which is the water for just over half a turn. Neither the
   README nor NOTES.md says that less than a turn is charged as a whole one.
6. **Dead positions are for the first stage's belts, whatever `--stage` says.** The mill's first
   stage has none on, and `late` starts from 226 positions. With all four on, it starts from 209.
   The output doesn't say which load it's for.
