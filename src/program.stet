// A ramp-and-soak program, which moves the target to each of its temperatures and stays there.
import ./units { Degrees, Reading, Target }

pub type Band = Degrees where 0.5 <= it <= 400
pub type Temperature = Target where it >= 20
pub type Rate = Degrees where 0.01 <= it <= 600  // each minute
pub type Soak = Int where 0 <= it <= 86_400      // seconds

pub data Segment { temperature: Temperature, rate: Rate, soak: Soak }
pub type Segments = List<Segment> where 1 <= it.size <= 8

// What a caller stores. The band is how far the reading may be from where it should be.
pub data Plan { band: Band, segments: Segments }

pub type State = ready | running | paused | done

// What a ramp has been due but hasn't moved, in sixtieths of a hundredth of a degree.
type Remainder = Int where 0 <= it < 60

// A plan, and how far it has got.
pub type Program {
  pub readonly plan: Plan,
  pub readonly state: State = :ready,
  pub readonly index: Size = 0,   // of the segment that it's in
  pub readonly soaked: Soak = 0,  // in this segment
  pub readonly waited: Int = 0,   // seconds, in all segments
  remainder: Remainder = 0,
} where index < plan.segments.size

pub fn Program.new(take plan: Plan) -> Program { Program { plan } }

pub spec fn is_running(stored: Program?) -> Bool { stored?.state == :running }

pub fn Program.segment(self) -> Segment { @plan.segments[@index] }

fn Program.is_within_band(self, reading: Reading, wanted: Target) -> Bool {
  (reading - wanted).abs() <= @plan.band
}

// ## Starting and interrupting

// Starts afresh, or resumes after a pause. Returns the target that its new ramp begins from.
pub fn Program.start(edit self, target: Target, reading: Reading) -> Target {
  if @state is :done { @stop() }
  @state = :running
  @remainder = 0
  if @is_within_band(reading, target) { target } else { min(reading, 400) }
}

pub fn Program.pause(edit self) {
  if @state is :running { @state = :paused }
}

pub fn Program.stop(edit self) { self = Program(@plan) }

// ## Each second

// Spends a second on the segment, if it's running. Returns the target for the loop.
pub fn Program.advance(edit self, target: Target, reading: Reading) -> Target {
  if @state is not :running { return target }

  segment = @segment()
  var next_target = target
  if target != segment.temperature {
    next_target = @ramp(target, reading)
  } else if @soaked < segment.soak {
    if @is_within_band(reading, segment.temperature) { @soaked += 1 } else { @waited += 1 }
  }

  if next_target == segment.temperature and @soaked == segment.soak { @end_segment() }
  next_target
}

fn Program.ramp(edit self, target: Target, reading: Reading) -> Target {
  goal = @segment().temperature
  is_rising = target < goal
  trailing = if is_rising { target - reading } else { reading - target }
  if trailing > @plan.band {
    @waited += 1
    return target
  }

  // The remainder is carried, so it's the whole distance that's rounded down and not each move.
  due = @remainder + @segment().rate.units
  @remainder = due % 60
  distance = Degrees.units(due / 60)
  if is_rising { min(target + distance, goal) } else { max(target - distance, goal) }
}

fn Program.end_segment(edit self) {
  if @index + 1 == @plan.segments.size {
    @state = :done
  } else {
    @index += 1
    @soaked = 0
    @remainder = 0
  }
}
