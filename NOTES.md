# Notes

## Open questions
- **How does steady speed weigh against low water use?** The spec names both. They count equally:
  the setting with the lowest product of speed swing and water per turn wins.
- **Is an engine that turns while a belt slips "running the workshop"?** Taken as no. A setting
  isn't recommended if a machine loses over a quarter of its turns in any stage.
- **Must a recommended setting start by itself?** Taken as no, since no single cylinder does from
  every position. The script begins with a flick of the flywheel, and the dead positions are listed.

## Rules that must always hold
1. No water appears or vanishes: what I filled is in the boiler, the cylinders or the exhaust.
2. A valve setting is recommended only if it kept turning through the whole load script.
3. I'm never told to use a setting when another that ran the workshop is both steadier and thriftier.
4. Every starting position where the engine failed to move is listed, and no other is called dead.
5. A belt never pulls harder than its grip. It slips.
6. Stepping the engine uses only integers, and never allocates.
