// A ramp-and-soak program, which moves the target to each of its temperatures and stays there.
import ./units { Degrees, Reading, Target }

pub type Band = Degrees where 0.5 <= it <= 400
pub type Temperature = Target where it >= 20
pub type Rate = Degrees where 0.01 <= it <= 600  // each minute
pub type Soak = Int where 0 <= it <= 86_400      // seconds

pub data Segment { temperature: Temperature, rate: Rate, soak: Soak }
pub type Segments = List<Segment> where 1 <= it.size <= 8

// What a caller stores. The band is how far the reading may be from where it should be.
pub data Plan { band: Band, segments: Segments }

pub type State = ready | running | paused | done

// What a ramp has been due but hasn't moved, in sixtieths of a hundredth of a degree.
type Remainder = Int where 0 <= it < 60

// A plan, and how far it has got.
pub type Program {
  pub readonly plan: Plan,
  pub readonly state: State = :ready,
  pub readonly index: Size = 0,   // of the segment that it's in
  pub readonly soaked: Soak = 0,  // in this segment
  pub readonly waited: Int = 0,   // seconds, in all segments
  remainder: Remainder = 0,
} where index < plan.segments.size
  claim @soaked <= @plan.segments[@index].soak
  claim if @state is :ready { @index == 0 and @soaked == 0 and @waited == 0 }

  // **A full soak.** It isn't done until its last segment has had all of its seconds.
  claim if @state is :done {
    @index == @plan.segments.size - 1 and @soaked == @plan.segments[@index].soak
  }

pub fn Program.new(take plan: Plan) -> Program { Program { plan } }

pub spec fn is_running(stored: Program?) -> Bool { stored?.state == :running }

// **A full soak.** Whether one second has been counted fairly. It counts only if it had a reading
// within the band, a segment is left only with a full count, and the next begins with none.
pub spec fn has_soaked_fairly(before: Program?, after: Program?, measured: Reading?) -> Bool {
  earlier = before else return after is none
  later = after else return false
  segment = earlier.plan.segments[earlier.index]
  band = earlier.plan.band
  is_in_band = measured is some(reading)
    and segment.temperature - band <= reading <= segment.temperature + band
  earned = earlier.soaked + if earlier.state is :running and is_in_band { 1 } else { 0 }
  later.plan == earlier.plan
    and if later.index == earlier.index {
      earlier.soaked <= later.soaked <= earned
    } else {
      later.index == earlier.index + 1 and earned >= segment.soak and later.soaked == 0
    }
}

// The seconds of soaking that it's been credited with, in all of its segments.
pub spec fn total_soaked(stored: Program?) -> Int {
  program = stored else return 0
  program.plan.segments[..program.index].sum(segment => segment.soak) + program.soaked
}

// Whether it's the same plan, at the same segment and counts, and done only if it was before.
pub spec fn has_kept_place(before: Program?, after: Program?) -> Bool {
  earlier = before else return after is none
  after is some(later)
    and later.plan == earlier.plan
    and (later.index, later.soaked, later.waited) == (earlier.index, earlier.soaked, earlier.waited)
    and (later.state is :done) == (earlier.state is :done)
}

pub spec fn is_at_start(stored: Program?) -> Bool {
  stored is some(program)
    and (program.index, program.soaked, program.waited) == (0, 0, 0)
    and program.state is not :done
}

pub fn Program.segment(self) -> Segment { @plan.segments[@index] }

fn Program.is_within_band(self, reading: Reading, wanted: Target) -> Bool {
  (reading - wanted).abs() <= @plan.band
}

// ## Starting and interrupting

// The temperature that `start` would head for.
pub fn Program.first_goal(self) -> Temperature {
  @plan.segments[if @state is :done { 0 } else { @index }].temperature
}

// Starts afresh, or resumes after a pause. Returns the target that its new ramp begins from. One
// that's running already just carries on.
pub fn Program.start(edit self, target: Target, reading: Reading) -> Target {
  if @state is :running { return target }
  keeps_target = @state is :paused and @is_within_band(reading, target)
  if @state is :done { @stop() }
  @state = :running
  @remainder = 0
  if keeps_target { target } else { min(reading, 400) }
}

pub fn Program.pause(edit self) {
  if @state is :running { @state = :paused }
}

pub fn Program.stop(edit self) { self = Program(@plan) }

// ## Each second

// Whether a good second of a soak was counted, and the segment ended if nothing was left of it.
pub spec fn Program.has_kept_going(
  self,
  before: Program,
  from: Target,
  to: Target,
  reading: Reading,
) -> Bool {
  goal = before.plan.segments[before.index]
  is_good = from == goal.temperature and (reading - from).abs() <= before.plan.band
  earned = min(before.soaked + if is_good { 1 } else { 0 }, goal.soak)
  if to == goal.temperature and earned == goal.soak {
    @index > before.index or @state is :done
  } else {
    @index == before.index and @state is :running and @soaked == earned
  }
}

// **The ramp.** The target moves only toward the temperature, at no more than the rate, and
// never gets further ahead of a reading that's already more than the band behind.
pub spec fn Program.allows_move(self, from: Target, to: Target, reading: Reading) -> Bool {
  goal = @plan.segments[@index]
  min(from, goal.temperature) <= to <= max(from, goal.temperature)
    and (to - from).units.abs() <= goal.rate.units.ceil_div(60)
    and (reading >= from - @plan.band or to <= from)
    and (reading <= from + @plan.band or to >= from)
}

// Spends a second on the segment, if it's running. Returns the target for the loop.
pub fn Program.advance(edit self, target: Target, reading: Reading) -> Target {
  claim has_soaked_fairly(old self, self, reading)
  claim if old @state is :running {
    @has_kept_going(old self, target, result, reading)
      and (old self).allows_move(target, result, reading)
  } else {
    self == old self and result == target
  }

  if @state is not :running { return target }

  segment = @segment()
  var next_target = target
  if target != segment.temperature {
    next_target = @ramp(target, reading)
  } else if @soaked < segment.soak {
    if @is_within_band(reading, segment.temperature) { @soaked += 1 } else { @waited += 1 }
  }

  if next_target == segment.temperature and @soaked == segment.soak { @end_segment() }
  next_target
}

fn Program.ramp(edit self, target: Target, reading: Reading) -> Target {
  proved require @state is :running

  goal = @segment().temperature
  is_rising = target < goal
  trailing = if is_rising { target - reading } else { reading - target }
  if trailing > @plan.band {
    @waited += 1
    return target
  }

  // The remainder is carried, so it's the whole distance that's rounded down and not each move.
  due = @remainder + @segment().rate.units
  @remainder = due % 60
  distance = Degrees.units(due / 60)
  if is_rising { min(target + distance, goal) } else { max(target - distance, goal) }
}

fn Program.end_segment(edit self) {
  proved require @state is :running and @soaked == @segment().soak

  if @index + 1 == @plan.segments.size {
    @state = :done
  } else {
    @index += 1
    @soaked = 0
    @remainder = 0
  }
}
