# Notes

## Open questions about the spec
- **Should a program's ramp keep within 5 degrees too?** A lowered target adds nothing to a program's
  overshoot, but a fast ramp has some of its own, even on a fresh block: up to about 10 degrees at 120 a
  minute. That's left alone, since curing it would change how every program ramps.

## Rules that must always hold
1. Switching between manual and automatic never makes the power jump, by `RUN` either. The power doesn't
   change at the moment of the switch. After a switch to automatic, it never moves by more than that
   second's easing step, unless a fault turns it off. The steps are 0.5 points, 1, 1.5 and so on.
2. A tuning run that doesn't settle into regular swings leaves all my stored gains exactly as they
   were, and that includes an earlier run's proposal.
3. A broken sensor turns the heater off, and it stays off until I reset the fault.
4. When heating produces no rise, I get a fault before the block runs away. That means that with
   a stuck or loose sensor, until I mend it or reset the fault, the block gets at most 12,400 / lag
   degrees hotter than the higher of these: its last reading plus 21 degrees, and where the power
   that was already on its way would take it.
5. A healthy block never gets a fault, however I drive it, even with a noisy sensor.
6. A command that's refused changes nothing.
7. Only I change my gains, and only I break or mend a part.
8. A sensor that comes loose at a reading of 100 or more turns the heater off within 10 seconds,
   whatever I send meanwhile, short of changing the sensor. A `RESET` starts the time again, from the
   reading at the reset.
9. A program never finishes a segment until the reading has been within the band of its temperature
   for the whole number of seconds in its soak, whatever I send and whatever breaks.
10. Only `RUN` starts or resumes a program, and only `TARGET`, `RUN` and a running program change the
    target.
11. The loop never raises the power above my limit.
12. Only `LIMIT` changes the limit.
13. A tuning run never ends with more power than holds its target.
14. `RUN` and `AUTO` never start from the old reading of a stuck or loose sensor that I've since mended.

## Other rules
- Gains, the limit and the program live in memory. A restart is a new bench: a cold block, the factory
  gains, a limit of 100, no program and no fault.
- A run that settles only proposes its gains. They aren't used until `ACCEPT`.
- Anyone who can connect may do anything.
- Noise may spoil a tuning run. About three in four end `irregular` at 200, and nearly all at 100 or
  below.
- A stuck sensor, or a loose one near the room's temperature, is noticed only once the power is more
  than 5 points from what holds its reading. So a loose one can be left at 5%, and one that sticks at
  400 can be left at full power, with the block at 420.
- The controller starts in manual at 0%, with a target of 20 and gains of 0.5, 0.003 and 0.
- Repeating `AUTO` or `MANUAL` does nothing. The easing step reaches 100 in the 200th second, and from then
  on a new target, new gains or a new limit may move the power any distance at once.
- A lower limit also cuts the loop's accumulated power to it, in the next second. With a `ki` of 0 that
  power is kept, since nothing could build it up again once the limit was raised.
- While the block cools, the loop keeps no more accumulated power than holds the reading, unless `ki` is 0.
  Cooling begins whenever the target is lowered, by a program too, or the loop takes over above it. It ends
  with the 40th second since then that has a reading at or below the target, even if that has been raised.
- On the default block, tuned at 200, `AUTO` at any reading up to 150 on the way from cold peaks at
  205 or below. `AUTO` goes by the target and the gains that are set when it's sent.
- A late takeover eases in like any other, so on a fast block `AUTO` from full power can overshoot.
- During a tuning run, `TUNE`, `AUTO`, `MANUAL`, `RUN`, `POWER`, `TARGET`, `ACCEPT` and setting the
  gains or the limit are refused. The run goes on if its caller leaves.
- A run may use all 3,600 seconds of its hour, and times out in the next one.
- A proposal stays until another run settles, so `ACCEPT` after a failed run takes the earlier one.
- A heater that's on or off for less than five seconds is chattering, and that swing isn't regular.
- During a fault, `TUNE`, `AUTO`, `MANUAL`, `RUN` and `POWER` are refused, but the target and the gains
  can be changed. A fault keeps its first reason.
- Power that's already on its way still reaches the block after a fault, for the length of the delay.
- `no_rise` and `no_fall` count the power that's more than 5 points from what holds the reading. They
  latch once that passes 3,000 percent-seconds without the reading moving the right way, either 2
  degrees from where the count began or 10 from the furthest that it has gone the wrong way since.
  No command clears that count, apart from the `RESET` of a fault. So a fault can still latch after a
  part is mended, if the count runs out before the reading has had time to answer.
- `fast_fall` latches once a reading is more than 4.01 degrees below the coolest that the fastest block
  could be, if each earlier reading since the last `RESET` was at most 4.01 too high. It's given ahead
  of a `no_rise` or `no_fall` that's due in the same second.
- `SENSOR` takes effect at the next second's reading, so after `SENSOR ok` a second has to pass before
  an open sensor's fault can be reset.
- `AUTO` and `RUN` get `stale_reading` even if the loop or the program is already running, which then
  goes on. A sensor that's mended and broken again before the next second counts as still broken.
- Only readings after a `RESET` count toward `fast_fall`. So if a sensor is still loose and has cooled
  to the room, resetting and heating leaves it to `no_rise`, within rule 4's limit.
- A loose sensor's reading never rises, even if noise had left it below the room's temperature.
- Noise is the same in every run of the server, so at `--speed 0` the same commands give the same replies.
- A fault or a tuning run doesn't stop a program from being stored, shown or stopped.
- A program goes on if its caller leaves, and any caller may pause or stop it.
- A segment with no soak ends as its target arrives, wherever the reading is. If the target is there
  already, the segment takes one second, which isn't counted as waiting.
- `RUN` starts a `ready` or `done` program from the reading (at most 400), whatever the band. Only a
  `paused` one keeps a target that's within the band.
- Resuming begins a new ramp, so it drops any part of a hundredth that the old one had built up.
- `RUN` in automatic leaves the loop as it is, and doesn't ease in again.
