// The quantities that the controller and the block share. They're all exact decimals, so a run can
// be repeated to the last digit.

pub type Degrees = Decimal(2)  // Celsius
pub type Percent = Decimal(2)

pub type Reading = Degrees where 0 <= it <= 500  // the sensor's range
pub type Power = Percent where 0 <= it <= 100
pub type Target = Degrees where 0 <= it <= 400
