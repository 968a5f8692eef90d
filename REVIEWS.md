# Reviews

## 2027-01-06, after the power limit
**No bug found.** I ran the built server over TCP, and tried:
- The ticket's cases, odd numbers and spacing, lines of 256 and 257 bytes, a line cut short, the largest
  program and gains, 16 callers at once, one who never reads, and the clock at `--speed 1000`.
- 12 blocks tuned at 8 targets, with about 5,000 lifts of a limit, 3,300 takeovers that were in time and
  100 runs that settled through noise. None went more than 3 degrees past its target.
- 180,000 random commands, checking the limit, switches, refusals, faults and false alarms.

### For the owner to decide
README.md or NOTES.md allows each of these, but each could hurt a user. They're worst first. Each starts a
fresh server at `--speed 0`, and "tune" means `TARGET 200`, `TUNE`, `STEP 3600`, `ACCEPT`.

1. **A program that asks for 50 can still heat the block far past it,** in two ways.
   - `PROGRAM 400 50/1/60`, `RUN`, `PAUSE`, `TARGET 300`, `RUN`, `STEP 3600` peaks at 289, since resuming
     keeps a target that's within the band. The ticket asks for that.
   - `POWER 100`, `STEP 30`, `PROGRAM 5 50/1/60`, `RUN`, `STEP 3600` takes over at a reading of 62 and
     peaks at 155. With 70 in place of 50 it peaks at only 103, since the loop keeps all the manual power
     when that's driving the block away from the target. `AUTO` peaks at 147. Tuned gains give 103.
     It happens from cold too, if the first segment is at the reading: `POWER 100`,
     `PROGRAM 5 20/1/0 50/1/60`, `RUN`, `STEP 3600` peaks at 125, but at 50 without that segment.
2. **A stuck sensor may never turn the heater off,** though SPEC.md says that a broken one does.
   - `POWER 100`, `STEP 3600`, `SENSOR stuck`, `STEP 3600` leaves full power on, with the block at 420.
     So does `TARGET 400`, `TUNE`, `STEP 550`, `SENSOR stuck`, `STEP 3000`, with the run still going.
   - A limit can hide one. Tune, `AUTO`, `STEP 3600`, `LIMIT 50`, `SENSOR stuck`, `TARGET 400`,
     `STEP 3600` gives `fault=none`, with the block at 220. Without the limit it gets `no_rise`.
   - At 5% or less from cold, a loose sensor or a dead heater isn't noticed either. Tune, `LIMIT 5`,
     `HEATER dead`, `AUTO`, `STEP 3600` gives `fault=none`.
3. **A stuck sensor that is noticed can let a fast block get very hot first.** With `--lag 60`: tune,
   `AUTO`, `STEP 3600`, `SENSOR stuck`, `TARGET 400`, `STEP 3600` peaks at 341, with a reading of 200.
4. **A program can be `done` without the block having had its heat.**
   - `LIMIT 20`, `PROGRAM 400 300/20/0`, `RUN`, `STEP 3600` gives `done` and `waited=0` at a reading of
     100. So does `LIMIT 0`, `PROGRAM 5 30/600/0`, `RUN`, `STEP 1` at 20, outside its band, since a segment
     with no soak doesn't wait for the reading.
   - With two broken parts: tune, `PROGRAM 5 200/600/3000`, `RUN`, `STEP 1500`, `SENSOR stuck`,
     `HEATER dead`, `STEP 3600` gives `done` and `fault=none`, with the block at 20.
5. **A takeover from above the limit bends both rules.** `LIMIT 30`, `POWER 80`, `AUTO` gives 79.50 after
   one second, which is over the limit, and then drops 49.5 points at once. NOTES.md has the question.
6. **One second of a low limit costs the loop what it had accumulated.** `TARGET 200`, `AUTO`,
   `STEP 3600` twice, `LIMIT 0`, `STEP 1`, `LIMIT 100`, `STEP 3600` sags to 153. Tuned gains sag to 186.
7. **With noise, a limit that's just enough leaves the block short.** 200 needs 45%, but tune, `LIMIT 47`,
   `SENSOR noisy`, `AUTO` settles between 195 and 197.5. A program with a narrow band can wait on that.

## 2027-01-06, a second look
**One bug found.** I ran the built server over TCP, and tried what the review above didn't:
- All 3,856 blocks tuned at 200, and 48 of them at 13 targets from 20.5 to 400. Then 2,000 runs with parts
  breaking and being mended. No failed one of those changed the gains or the proposal, and no gains from
  either sweep went 3 degrees past the target after `AUTO` from cold.
- What one job leaves for the next: a lowered target, a tuning run, new gains, or a fault and its reset.
- Each command as a connection's first line, a byte at a time, with CRLF and half closed. Also HTTP, bytes
  that aren't text, huge numbers, bad flags, 200 full trends in one write, 10,000 hours of `STEP` beside
  another caller, and the clock after the process was stopped for 8 seconds.

Each case starts a fresh server at `--speed 0`, and "tune" is as above.

### Bug: after `TARGET 0`, the next warm-up from cold overshoots by more than 5 degrees
- **Input:** Tune, `AUTO`, `STEP 3600`, `TARGET 0`, `STEP 3600`, which gives `reading=20.00 power=0.00`.
  Then `TARGET 50`, `STEP 3600`, `TREND 3600`.
- **Right answer:** No `block` above 55. README.md says that "tuned gains overshoot by at most 5 degrees
  from cold and 0% power", and it allows a target of 0, which is an obvious way to turn the heat off.
- **What it did:** The block peaks at **62.74**. With `TARGET 20` in place of `TARGET 0`, it peaks at 52.94.
- In place of 50, a target of 30 peaks at 43.90, 100 at 110.23 and 150 at 156.79. A target of 20 puts the
  heater on at 45% with no error at all, and peaks at 34.30. Six other blocks each went more than 5 past too.
- Programs get it as well. In place of `TARGET 50`, `PROGRAM 1 25/1/60`, `RUN`, `STEP 61` gives
  `target=21.01 reading=34.20`.

### For the owner to decide
These follow the documents, but could hurt a user. They're worst first.

1. **A fresh program that asks for 50 can still heat a cold block to nearly 300,** which the ticket meant to
   end. Tune, `TARGET 300`, `AUTO`, `STEP 3600`, `SENSOR stuck`, `TARGET 20`, `STEP 3600` gets `no_fall`, and
   the block cools to 20. Then `SENSOR ok`, `RESET`, `PROGRAM 5 50/1/60`, `RUN` gives `target=300.00`, since
   the stuck reading stands until the next second. `STEP 3600` peaks at 298, with no fault. With `STEP 1`
   before the `RESET`, it peaks at 50.20.
2. **A tuning run ends by bringing back a power that was meant for something else.**
   - Warm up by hand, and tune: `POWER 100`, `STEP 100`, `TARGET 200`, `TUNE`, `STEP 3600` settles, goes back
     to full power by itself, and leaves the block at 420.
   - `TARGET 380`, `AUTO`, `STEP 3600` twice, `TARGET 50`, `TUNE`, `STEP 3600` cools and settles, and then
     automatic heats the block back up to 136.
3. **With noise, `MANUAL` may hold a power far from the one that was holding the block.** Tune, `AUTO`,
   `STEP 3600`, `SENSOR noisy` keeps the block near 200, with the power swinging between 8% and 81%.
   `STEP 101`, `MANUAL` holds 68.77%, and `STEP 3600` takes the block to 295.
4. **A tuning run at a low target gets a fast block much hotter than that.** With `--lag 60 --delay 20`,
   `TARGET 50`, `TUNE`, `STEP 3600` peaks at 158. The default block peaks at 72.

README.md's list of what closes a connection leaves out a line that stays unfinished for 30 seconds, which
gets no reply.
