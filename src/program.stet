// A ramp-and-soak program, which moves the target to each of its temperatures and stays there.
import ./units { Degrees, Target }

pub type Band = Degrees where 0.5 <= it <= 400
pub type Temperature = Target where it >= 20
pub type Rate = Degrees where 0.01 <= it <= 600  // each minute
pub type Soak = Int where 0 <= it <= 86_400      // seconds

pub data Segment { temperature: Temperature, rate: Rate, soak: Soak }
pub type Segments = List<Segment> where 1 <= it.size <= 8

// What a caller stores. The band is how far the reading may be from where it should be.
pub data Plan { band: Band, segments: Segments }

pub type State = ready | running | paused | done

// A plan, and how far it has got.
pub type Program {
  pub readonly plan: Plan,
  pub readonly state: State = :ready,
  pub readonly index: Size = 0,   // of the segment that it's in
  pub readonly soaked: Soak = 0,  // in this segment
  pub readonly waited: Int = 0,   // seconds, in all segments
} where index < plan.segments.size

pub fn Program.new(take plan: Plan) -> Program { Program { plan } }
