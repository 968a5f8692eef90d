# Notes

## Open questions about the spec
- **Should a late takeover be allowed to cut the power faster?** Taken as no, since easing in is to
  stay as it is. So on a fast block `AUTO` from full power still overshoots: with `--lag 60 --delay 20`,
  taking over at 100 peaks at 227. README.md has the table.
- **Does rule 8 reach across a `RESET`?** Taken as no, since only readings after a reset count. A reset
  needs a fault, so the heater has been off by then, and the time starts again from the reading at the
  reset. If a sensor is still loose and has cooled to the room, resetting and heating leaves it to
  `no_rise`, within rule 4's limit.

## Rules that must always hold
1. Switching between manual and automatic never makes the power jump. A jump is any change at the
   moment of the switch, or more than half a point in the second after it.
2. A tuning run that doesn't settle into regular swings leaves all my stored gains exactly as they
   were, and that includes an earlier run's proposal.
3. A broken sensor turns the heater off, and it stays off until I reset the fault.
4. When heating produces no rise, I get a fault before the block runs away. That means that with
   a stuck or loose sensor, until I mend it or reset the fault, the block gets at most 12,400 / lag
   degrees hotter than the higher of these: its last reading plus 21 degrees, and where the power
   that was already on its way would take it.
5. A healthy block never gets a fault, however I drive it, even with a noisy sensor.
6. A command that's refused changes nothing.
7. Only I change my gains, and only I break or mend a part.
8. A sensor that comes loose at a reading of 100 or more turns the heater off within 10 seconds,
   whatever I send meanwhile, short of changing the sensor.

## Other rules
- Gains live in memory. A restart is a new bench: a cold block, the factory gains and no fault.
- A run that settles only proposes its gains. They aren't used until `ACCEPT`.
- Anyone who can connect may do anything.
- Noise may spoil a tuning run. About three in four end `irregular` at 200, and nearly all at 100 or
  below.
- A stuck sensor, or a loose one near the room's temperature, is noticed only once the power is more
  than 5 points from what holds its reading. So a loose one can be left at 5%, and one that sticks at
  400 can be left at full power, with the block at 420.
- The controller starts in manual at 0%, with a target of 20 and gains of 0.5, 0.003 and 0.
- After a switch to automatic, the power may move 0.5 points in the first second, 1 in the next, 1.5
  in the third, and so on. Repeating `AUTO` or `MANUAL` does nothing. Once the loop has eased in, a
  new target or new gains may move the power at once.
- On the default block, tuned at 200, `AUTO` at any reading up to 150 on the way from cold peaks at
  205 or below. `AUTO` goes by the target and the gains that are set when it's sent.
- During a tuning run, `TUNE`, `AUTO`, `MANUAL`, `POWER`, `TARGET`, `ACCEPT` and setting the gains are
  refused. The run goes on if its caller leaves.
- A run that ends without a fault goes back to the mode that it began in. Manual gets its earlier
  power back, and automatic eases in from the power that the loop had accumulated.
- A run may use all 3,600 seconds of its hour, and times out in the next one.
- A proposal stays until another run settles, so `ACCEPT` after a failed run takes the earlier one.
- A heater that's on or off for less than five seconds is chattering, and that swing isn't regular.
- During a fault, `TUNE`, `AUTO`, `MANUAL` and `POWER` are refused, but the target and the gains can be
  changed. A fault keeps its first reason.
- Power that's already on its way still reaches the block after a fault, for the length of the delay.
- `no_rise` and `no_fall` count the power that's more than 5 points from what holds the reading. They
  latch once that passes 3,000 percent-seconds without the reading moving the right way, either 2
  degrees from where the count began or 10 from the furthest that it has gone the wrong way since.
  No command clears that count, apart from the `RESET` of a fault. So a fault can still latch after a
  part is mended, if the count runs out before the reading has had time to answer.
- `fast_fall` latches once a reading is more than 4.01 degrees below the coolest that the fastest block
  could be, if each earlier reading since the last `RESET` was at most 4.01 too high. It's given ahead
  of a `no_rise` or `no_fall` that's due in the same second.
- `SENSOR` takes effect at the next second's reading, so after `SENSOR ok` a second has to pass before
  an open sensor's fault can be reset.
- A loose sensor's reading never rises, even if noise had left it below the room's temperature.
- Noise is the same in every run of the server, so at `--speed 0` the same commands give the same replies.
