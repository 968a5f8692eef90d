# Self Tuning Temperature Controller

This TCP server plays a panel temperature controller and the heater block that it regulates. It's for
machine builders, who talk to such controllers all the time but seldom get to see one misbehave. You can
have it tune itself, take manual control, run ramp-and-soak programs, and break its sensor to see what it does.

The block starts at the room's 20 °C, and each percent of power holds it 4 degrees higher. Once each
simulated second, the controller reads the sensor and sets the power. In automatic it does so with a PID
loop, which goes by the present, accumulated and changing error.

## Try it
Build the server and start it. With `--speed 0`, time passes only when you send `STEP`.

    stet build
    tmp/main --listen 127.0.0.1:9000 --speed 0

In another terminal, connect with `nc 127.0.0.1 9000`, and type what follows each `>`. First, tune the block.
The controller swings it around the target and proposes gains, which aren't used until you accept them.

    > TARGET 200
    OK time=0 mode=manual target=200.00 reading=20.00 power=0.00 tuning=never_run fault=none
    > TUNE
    OK time=0 mode=tune target=200.00 reading=20.00 power=100.00 tuning=running fault=none
    > STEP 320
    OK time=320 mode=manual target=200.00 reading=188.52 power=0.00 tuning=settled fault=none
    > ACCEPT
    OK kp=2.4973 ki=0.0273 kd=16.4975
    > AUTO
    OK time=320 mode=auto target=200.00 reading=188.52 power=0.00 tuning=settled fault=none
    > STEP 900
    OK time=1220 mode=auto target=200.00 reading=200.00 power=45.00 tuning=settled fault=none

Now let the sensor fall out of the block. The reading drops while the block stays hot, so the controller
latches a fault and turns the heater off. It stays off until you reset the fault.

    > SENSOR loose
    OK time=1220 mode=auto target=200.00 reading=200.00 power=45.00 tuning=settled fault=none
    > STEP 5
    OK time=1225 mode=fault target=200.00 reading=171.93 power=0.00 tuning=settled fault=fast_fall
    > TREND 2
    OK 2
    time=1224 target=200.00 reading=177.17 power=0.00 block=200.00
    time=1225 target=200.00 reading=171.93 power=0.00 block=200.00
    > AUTO
    ERR faulted
    > SENSOR ok
    OK time=1225 mode=fault target=200.00 reading=171.93 power=0.00 tuning=settled fault=fast_fall
    > RESET
    OK time=1225 mode=manual target=200.00 reading=171.93 power=0.00 tuning=settled fault=none

## What's proved
`stet prove` shows that these hold on every block, whatever is sent. They don't rule out
[overheating](#where-a-block-can-overheat) or [a missed fault](#where-a-fault-can-go-unnoticed), and
[the last section](#more-about-the-proofs) has the finer rules and says where the proofs stop.

- **Switching between manual and automatic doesn't move the power.** Automatic then eases in, by at most half a
  point in its first second, one point in the next, 1.5 in the third, and so on. Only a fault moves it faster.
- **A tuning run that doesn't settle changes no gains.** Only `GAINS` and `ACCEPT` change those in use, and the
  proposal changes only when a run settles with four regular swings.
- **During a fault the heater is off,** and only `RESET` ends one. A missing reading is a fault at once.
- **A loose sensor gets a fault** within 5 seconds from a reading of 200 or more, 10 from 100 or more, and 30
  from 50 or more, unless the sensor is changed. A `RESET` starts the time again, from the reading then.
- **A healthy block never gets a fault,** even with a noisy sensor. Healthy means that the heater and the sensor
  have both worked ever since the start or the last `RESET`.
- **The loop never raises the power above your limit.**
- **A program never cuts a soak short.** A segment finishes only once the reading has been within the band of its
  temperature for that many seconds.
- **A line that's refused changes nothing.**

## What's only tested
`stet test --scripts` tries these on examples and generated cases.

- The loop reaches its target, and tuned gains overshoot by at most 5 degrees from cold and 0% power, after a
  takeover that's in time, or once a limit is lifted. They keep as close to a lowered target.
- A tuning run measures its swings correctly, and works out the right gains from them.
- A stuck sensor, a loose one below 50 and a dead heater are noticed as soon as this page says, and the block
  peaks where its tables say.
- Programs agree with a plain model of their rules, second by second.
- The block's curve, the clock, the flags, reading commands, wording replies and the trend are right, and
  callers can act at the same time or find the server full.

## Where a block can overheat
**A late takeover overshoots,** since power that's on its way still arrives, and easing from 100% to 0% takes
20 seconds. It's too late once the manual power would reach the target within the block's delay plus about
20 seconds. These are the peaks when a loop that's tuned at 200 takes over from full power, on the way from cold:

| `--lag` | `--delay` | At a reading of 50 | 100 | 150 | 190 |
|-|-|-|-|-|-|
| 60 | 5 | 200 | 200 | 211 | 239 |
| 60 | 20 | 200 | 227 | 255 | 277 |
| 180 | 10 | 200 | 200 | 201 | 215 |
| 300 | 20 | 200 | 200 | 201 | 212 |

**A stuck sensor lets a fast block get much hotter before its fault,** since the controller doesn't know its
block and has to wait out the longest delay. Power that's on its way still arrives after any fault, too.
These are the peaks for a tuned loop that's holding 200:

| `--lag` | `--delay` | The sensor comes loose | It sticks, and the target is raised to 400 |
|-|-|-|-|
| 60 | 5 | 203 | 341 |
| 60 | 20 | 202 | 341 |
| 180 | 10 | 202 | 263 |
| 300 | 20 | 201 | 241 |

It's proved that a stuck or loose sensor lets the block get only so hot, until the sensor is changed or a
fault is reset. Take its reading plus 21 degrees, or where the power already on its way would take the block,
whichever is higher. The block gets at most 12,400 / lag degrees hotter than that, which is 69 on the default
block. **That's no protection on a hot block,** since it allows the 420 degrees of full power from a reading of
about 330 on the default block, and about 190 at `--lag 60`. Nor does it promise a fault.

- **A program's fast ramp can overshoot by more than 5 degrees,** since the loop accumulates the power that it
  takes to climb. With `--lag 300`, tuned at 200, `PROGRAM 400 120/60/60` peaks at 128 on a fresh block, and at
  126 on one that has cooled with `TARGET 0`.
- **Starting on a sensor that's still broken goes by its reading.** If it's stuck at 300, a program starts from 300.
- **Resuming a program with a wide band keeps the target,** even if you've set it far above the program's own.
- **`PAUSE` and `STOP` leave the heater on.** They don't change the mode, the target or the power.
- **Manual power and tuning runs aren't limited.** With `--lag 60 --delay 20`, a run at 50 peaks at 158.
- **With a noisy sensor the loop's power swings widely,** so `MANUAL` may hold far more than the block needs.

## Where a fault can go unnoticed
The controller counts only the power that's more than 5 points from what holds its reading.

- **A stuck sensor may never get a fault.** While the power suits its reading it looks like a steady block,
  as it does while the limit holds the power still. One that sticks at 400 or more never gives `no_rise`, so it
  can be left at full power with the block at 420.
- **A loose sensor that reads below 50 may be left to `no_rise`,** and so may one that has cooled that far by a
  `RESET`, since only later readings count toward `fast_fall`. It's then never noticed at 5% or less, where the
  block settles at 40 or below, and nor is a dead heater. At 6% it takes 50 minutes, and at 10% it takes ten.
- **A soak goes by the reading, and not by the block.** A sensor that sticks within the band keeps the count
  going unless it leads to a fault.

## Reference
### Flags
| Flag | Meaning |
|-|-|
| `--listen HOST:PORT` | Where to listen. There's no sign-in, so all callers share one controller and may do anything. |
| `--speed N` | Simulated seconds for each real one, from 0 to 1000 (default 1). |
| `--lag N` | The block's time constant, from 60 to 300 seconds (default 180). |
| `--delay N` | How long power takes to reach the block, from 5 to 20 seconds (default 10). |

If `--listen` is missing or a flag is out of range, the server names it and exits with 2. Nothing is saved to
disk, so each start has a cold block, the factory gains, no program and no fault.

### Commands
A command is one line, in upper or lower case. The reply is `OK` and the status, unless the table says
otherwise. Degrees and percents may have two decimal places, and gains four.

| Command | What it does |
|-|-|
| `STATUS` | Changes nothing. `mode` is `manual`, `auto`, `tune` or `fault`. |
| `TARGET degrees` | Sets the target, from 0 to 400. |
| `MANUAL` | Holds the power where it is. |
| `POWER percent` | Sets the power in manual, from 0 to 100. |
| `AUTO` | Hands the power to the PID loop. |
| `LIMIT [percent]` | Replies like `OK limit=62.50`, after setting the loop's power limit if it's given. It runs from 0 to 100, and starts at 100. |
| `GAINS [kp ki kd]` | Replies with the gains, after setting them if they're given. They run from 0 to 100000, in %/°C, %/°C/s and %·s/°C. |
| `TUNE` | Starts a tuning run, with the heater full on below the target and off above it. |
| `ABORT` | Ends the run early. |
| `PROPOSAL` | Replies with the gains from the latest run that settled, and its swings' `periods` and `heights`. |
| `ACCEPT` | Puts those gains to use, and replies with them. |
| `PROGRAM [band segment...]` | Replies with the program, after storing it if it's given. |
| `RUN` | Starts the program, or resumes it, in automatic. |
| `PAUSE` | Pauses the program. |
| `STOP` | Ends the program early, and makes it `ready`. |
| `PROGRESS` | Replies like `OK program=running segment=2 soaked=40 waited=18`. `soaked` is this segment's count, and `waited` is the whole program's. |
| `RESET` | Clears a fault if there's a reading, and leaves the controller in manual at 0%. |
| `SENSOR condition` | Makes the sensor `ok`, `noisy` (±4 degrees), `open` (no reading), `stuck` or `loose` (it cools to the room). |
| `HEATER condition` | Makes the heater `ok` or `dead`. |
| `STEP seconds` | Runs up to 3600 simulated seconds at once. |
| `TREND seconds` | Replies `OK n`, and then a line for each of the last n seconds, up to 3600. `block` is the true temperature. |

A refusal is `ERR` and one of `bad_argument`, `not_manual`, `tuning`, `not_tuning`, `no_proposal`,
`no_program`, `running`, `not_running`, `faulted`, `no_fault`, `sensor_open` or `stale_reading`. The
connection is closed after `ERR unknown` (not a command), `ERR too_long` (over 256 bytes) and `ERR full`
(too many callers). It's closed with no reply after an hour of silence, or if a line is unfinished for 30 seconds.

### The loop
"Accumulated power" is what `ki` has built up, which the loop would ask for if there were no error. The loop
gives some of it up in three cases, unless `ki` is 0, since nothing could then build it up again.

- **On taking over** above the target, it starts with just the power that holds the reading, as far as the
  heater's range allows. At or below the target, it starts with that or the manual power, whichever is lower.
  For `RUN`, the segment's temperature stands for the target.
- **While the block cools to a lowered target,** it keeps no more than holds the reading. So a block that's
  tuned at 200 and has settled goes at most 5 degrees below that target. If you raise the target again at any
  time, to the reading or above, the block goes at most 5 degrees past it.
- **Under a limit,** it keeps no more than the limit, and error doesn't pile up while that holds it back.

Power that's above the limit comes down by the whole easing step each second. `LIMIT 30`, `POWER 80`, `AUTO`
gives 80, 79.50, 78.50, 77 and so on, and 30 after 14 seconds. Too low a limit leaves the block short of its
target, and that isn't a fault. With `LIMIT 30`, a target of 200 settles at 140.

### Tuning
A run has `settled` once four swings in a row agree within 20% in period and height, and it proposes gains by
the Tyreus-Luyben rule. Otherwise it ends as `irregular` (20 swings), `timed_out` (an hour), `aborted` or
`faulted`. For an irregular run, try `SENSOR noisy` at `TARGET 50`.

After a run that ends without a fault, the controller goes back to the mode that it began in, with the lower of
two powers. One is its earlier manual or accumulated power. The other holds the target, and is (target − 20) / 4,
rounded down to a hundredth and at least 0. Automatic eases in from there, or from the limit if that's lower.

### Faults
- `sensor_open` means that there's no reading.
- `no_rise` means that the heater was given well over the power that holds the reading, and it didn't rise.
  That takes 32 seconds at full power from cold, and longer at less. `no_fall` is the reverse.
- `fast_fall` means that the reading has fallen faster than the fastest block can cool, even allowing for
  noise. A stuck sensor gets it too, if it's mended and drops that fast to the truth.

After you mend a stuck or loose sensor, its old reading stands until the next second. Until then `AUTO` and
`RUN` get `ERR stale_reading`, unless they have another refusal.

### Programs
`PROGRAM 5 120/20/300 200/10.5/0` stores a band of 5 degrees and two segments, in place of any earlier
program. The first segment climbs to 120 at 20 degrees a minute, and stays for 300 seconds. The band
is 0.5 to 400 degrees. There are one to eight segments, each `degrees/rate/soak`: 20 to 400 degrees,
0.01 to 600 degrees a minute, and 0 to 86400 whole seconds.

`RUN` starts a `ready` or `done` program afresh, or resumes a `paused` one with its segment and counts. A new
ramp begins from the target. On a fresh start, that first becomes the reading (at most 400). On resuming, it
does so only if the two are more than the band apart. Each second, the program then does one of these:

- It **ramps,** if the target isn't at the segment's temperature. The target moves at the rate, but
  waits while the reading trails it by more than the band.
- It **soaks,** otherwise. The second counts if the reading is within the band of the temperature, on
  either side. If not, the program waits and keeps its count.

A segment ends once the target is at its temperature and no soak is left, so one with no soak doesn't wait for
the reading. After the last, the program is `done`, and the loop holds that temperature. `MANUAL` or a fault
pauses a program, and the fault's second isn't counted. While it's running, `TARGET` and `TUNE` get `ERR running`.
While it's running or paused, so does storing a program.

Sluggish gains or too low a limit make a program wait, and waiting has no time limit. `PROGRAM 5 120/20/300`
waits 18 seconds on the default block once it's tuned at 200, but 1,262 with the factory gains, and with a `ki`
of 0 it may wait for ever. If `waited` keeps growing, tune the loop, raise the limit, widen the band or lower the rate.

### More about the proofs
These are proved too:
- Only `LIMIT` changes the limit, only `SENSOR` and `HEATER` break or mend a part, and only `RUN` starts or resumes
  a program. Only `TARGET`, `RUN` and a running program change the target. Manual holds its power until you
  change it or there's a fault.
- The commands that set the mode, the power, the target, the gains or the limit are accepted at just the times
  that this page and NOTES.md give, and so is `RUN`. Which refusal they get is only tested.
- A tuning run never ends with more power than holds its target, and a program runs only in automatic.
- Power eases down to the limit, and a program starts afresh from the reading, as described above.
- Each fault latches exactly when the controller's running estimate or count says that it should, in any mode.
  Until then only time changes those, so repeating a command doesn't put a fault off. `fast_fall` comes first.
- Nothing reaches the controller but a caller's latest line, and the passing of time.
- The server's own arithmetic and indexes stay in range, apart from the 64-bit counts of seconds. That proposed
  gains fit their range is checked on every run.

The proofs cover a command once it has been parsed, and each simulated second. Of reading a line, it's proved
only that no other is read as `RESET`, as `RUN` or as setting the limit. Two more groups are proved of one part
alone, and it's only tested that the rest of the server gives it the right values and adds nothing:
- **The controller** takes over, and goes back after a tuning run, with the powers given above. It counts every good
  second of a soak. It moves a program's target only toward the temperature, never past it or further from a
  reading that trails by more than the band, and no faster than the rate, rounded up to a hundredth each second.
- **The PID loop** keeps its accumulated power within the limit, and within what holds the reading until that has
  come down to a lowered target, unless `ki` is 0. The smoothed rate that `kd` acts on gets at least a quarter
  nearer to the reading's real rate each second.

These finer rules are only tested:
- The loop works out the right power from its three terms, uses all that the limit allows, and piles up no error there.
- A ramp keeps up its rate. Resuming, `waited`, `PAUSE`, `STOP` and storing a program work as described.
- With a stuck or loose sensor, the block gets no hotter than full power would make it in the time that's allowed.
- `fast_fall` agrees with comparing every pair of readings since the last `RESET`. `no_rise` and `no_fall` never
  blame power that moved the reading 10 degrees the right way, even when a part has just been mended.
- No line is run twice, and the whole server answers any two of 25 sample lines just as its logic does alone.

src/health.stet, src/runaway.stet and src/deadline.stet have the arguments about a healthy block, a broken
sensor and how soon a loose one is noticed.
