# Notes

## Rules that must always hold
1. Switching between manual and automatic never makes the power jump, by `RUN` either. The power doesn't
   change at the moment of the switch. After a switch to automatic, it never moves by more than that
   second's easing step, unless a fault turns it off. The steps are 0.5 points, 1, 1.5 and so on.
2. A tuning run that doesn't settle into regular swings leaves all my stored gains exactly as they
   were, and that includes an earlier run's proposal.
3. A tuning run never ends with more power than holds its target.
4. A broken sensor turns the heater off, and it stays off until I reset the fault. One that comes loose
   at a reading of 100 or more does so within 10 seconds, whatever I send meanwhile, short of changing
   the sensor. A `RESET` starts that time again, from the reading at the reset.
5. When heating produces no rise, I get a fault before the block runs away. That means that with
   a stuck or loose sensor, until I mend it or reset the fault, the block gets at most 12,400 / lag
   degrees hotter than the higher of these: its last reading plus 21 degrees, and where the power
   that was already on its way would take it.
6. A healthy block never gets a fault, however I drive it, even with a noisy sensor.
7. `RUN` and `AUTO` never start from the old reading of a stuck or loose sensor that I've since mended.
8. The loop never raises the power above my limit.
9. A program never finishes a segment until the reading has been within the band of its temperature
   for the whole number of seconds in its soak, whatever I send and whatever breaks.
10. A command that's refused changes nothing.
11. Only I change my gains, and only I break or mend a part. Only `LIMIT` changes the limit, only `RUN`
    starts or resumes a program, and only `TARGET`, `RUN` and a running program change the target.

## Other rules
**The loop**
- The controller starts in manual at 0%, with a target of 20 and the factory gains of 0.5, 0.003 and 0.
- Repeating `AUTO` or `MANUAL` does nothing, and `RUN` in automatic doesn't make the loop ease in again.
- The easing step reaches 100 in the 200th second, and from then on a new target, new gains or a new limit
  may move the power any distance at once.
- `AUTO` goes by the target and the gains that are set when it's sent. On the default block, tuned at 200,
  `AUTO` at any reading up to 150 on the way from cold peaks at 205 or below.
- The cooling in which the loop lets go of accumulated power begins whenever the target is lowered, by a
  program too, or the loop takes over above it. It ends with the 40th second since then that has a reading
  at or below the target, even if that has been raised.

**Tuning**
- During a run, `TUNE`, `AUTO`, `MANUAL`, `RUN`, `POWER`, `TARGET`, `ACCEPT` and setting the gains or the
  limit are refused.
- A run may use all 3,600 seconds of its hour, and times out in the next one.
- A heater that's on or off for less than five seconds is chattering, and that swing isn't regular. So with
  noise, about three runs in four end `irregular` at 200, and nearly all at 100 or below.

**Faults**
- During a fault, `TUNE`, `AUTO`, `MANUAL`, `RUN` and `POWER` are refused, but the target and the gains
  can be changed. A fault keeps its first reason.
- `no_rise` and `no_fall` latch once their count passes 3,000 percent-seconds without the reading moving the
  right way, either 2 degrees from where the count began or 10 from the furthest that it has gone the wrong
  way since. Mending a part doesn't clear the count, so a fault can still latch before the reading answers.
- `fast_fall` latches once a reading is more than 4.01 degrees below the coolest that the fastest block
  could be, if each earlier reading since the last `RESET` was at most 4.01 too high.
- `SENSOR` takes effect at the next second's reading, so a second has to pass after an open sensor is mended
  before its fault can be reset. A sensor that's mended and broken again before then counts as still broken.
- `AUTO` and `RUN` get `stale_reading` even if the loop or the program is already running, which then goes on.
- A loose sensor's reading never rises, even if noise had left it below the room's temperature.
- Noise is the same in every run of the server, so at `--speed 0` the same commands give the same replies.

**Programs**
- A program goes on if its caller leaves, and so does a tuning run.
- A fault or a tuning run doesn't stop a program from being stored, shown or stopped.
- A segment with no soak, whose target is at its temperature already, takes one second. That isn't counted
  as waiting.
- Resuming drops any part of a hundredth of a degree that the old ramp had built up.
