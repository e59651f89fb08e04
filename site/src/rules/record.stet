// The telescope's record of an asteroid, and how a model is scored against it.
import random
import ./bearing { Bearing }
import ./light { View }
import ./shape { Shape }

// A night covers one whole turn. A reading at 360° would be the one at 0° again, so there's none.
pub const degrees_between_readings = 15
pub const readings_a_night = 360 / degrees_between_readings

// The stone turns this far to each side of a reading while the shutter is open.
const degrees_of_smear = 2

pub type Margin = Int where it >= 0

// Where the telescope was on one night, and the least margin that its readings have.
pub data Night { telescope: Bearing, margin: Margin }

// Nights are numbered from 0.
pub data Reading { night: Int, view: View, brightness: Int, margin: Margin }

// How a model compares with a reading.
pub type Verdict = fits | too_bright | too_dim

// A reading is awaited until its night has come.
pub data Score { fitting: Int = 0, too_bright: Int = 0, too_dim: Int = 0, awaited: Int = 0 }

pub spec fn is_within_margin(stone: Shape, reading: Reading) -> Bool {
  (light.brightness(stone, reading.view) - reading.brightness).abs() <= reading.margin
}

// The record goes night by night, and through each night's turn in order.
pub spec fn has_each_moment_once(readings: [Reading], nights: [Night]) -> Bool {
  readings.size == nights.size * readings_a_night and every i, reading in readings {
    reading.night == i / readings_a_night
      and reading.view.telescope == nights[reading.night].telescope
      and reading.view.turn == i % readings_a_night * degrees_between_readings
  }
}

pub fn Reading.judge(self, stone: Shape) -> Verdict {
  claim (result == :fits) == is_within_margin(stone, self)
  claim if result == :too_bright { light.brightness(stone, @view) > @brightness }
  claim if result == :too_dim { light.brightness(stone, @view) < @brightness }

  modeled = light.brightness(stone, @view)
  if modeled > @brightness + @margin { return :too_bright }
  if modeled < @brightness - @margin { return :too_dim }
  :fits
}

// Watches an asteroid on each night. The seed decides the noise, which stays well inside a margin.
pub fn observe(asteroid: Shape, nights: [Night], seed: Int) -> List<Reading> {
  // No record is impossible to fit.
  claim every reading in result { is_within_margin(asteroid, reading) }

  claim has_each_moment_once(result, nights)

  var rng = random.new(seed), readings = List<Reading>()
  for i in 0..nights.size * readings_a_night {
    night = i / readings_a_night
    telescope = nights[night].telescope
    view = View { telescope, turn: i % readings_a_night * degrees_between_readings }
    margin = nights[night].margin + smear(asteroid, view)
    noise = rng.below(margin / 4 * 2 + 1) - margin / 4
    brightness = light.brightness(asteroid, view) + noise
    readings.push(Reading { night, view, brightness, margin })
  }

  readings
}

// A reading is less sure where the brightness is changing fast. Without this, a cut that's a degree
// or two askew would miss on every steep slope, and the game would be one of steady hands.
fn smear(asteroid: Shape, view: View) -> Margin {
  before = View { ..view, turn: bearing.wrap(view.turn - degrees_of_smear) }
  after = View { ..view, turn: bearing.wrap(view.turn + degrees_of_smear) }
  (light.brightness(asteroid, after) - light.brightness(asteroid, before)).abs() / 2
}

pub fn score(stone: Shape, readings: [Reading], nights_seen: Int) -> Score {
  claim result.fitting + result.too_bright + result.too_dim + result.awaited == readings.size
  claim result.awaited == readings.count(it => it.night >= nights_seen)
  claim result.fitting
    == readings.count(it => it.night < nights_seen and is_within_margin(stone, it))
  claim result.too_bright
    == readings.count(it => it.night < nights_seen and it.judge(stone) == :too_bright)
  claim result.too_dim
    == readings.count(it => it.night < nights_seen and it.judge(stone) == :too_dim)

  var tally = Score {}
  for reading in readings {
    if reading.night >= nights_seen {
      tally.awaited += 1
      continue
    }

    match reading.judge(stone) {
      :fits => tally.fitting += 1
      :too_bright => tally.too_bright += 1
      :too_dim => tally.too_dim += 1
    }
  }

  tally
}

// How many readings have come in.
pub fn Score.seen(self) -> Int { @fitting + @too_bright + @too_dim }

// When the readings that have come are all at the front, the score is theirs alone.
pub proof fn later_nights_only_wait(stone: Shape, readings: [Reading], nights_seen: Int, end: Int) {
  require 0 <= end <= readings.size
  require every i, reading in readings { (reading.night < nights_seen) == (i < end) }

  claim readings.count(it => it.night >= nights_seen) == readings.size - end
  claim readings.count(it => it.night < nights_seen and is_within_margin(stone, it))
    == readings[..end].count(it => is_within_margin(stone, it))
  claim readings.count(it => it.night < nights_seen and it.judge(stone) == :too_bright)
    == readings[..end].count(it => it.judge(stone) == :too_bright)
  claim readings.count(it => it.night < nights_seen and it.judge(stone) == :too_dim)
    == readings[..end].count(it => it.judge(stone) == :too_dim)

  if readings.size > 0 {
    later_nights_only_wait(
      stone,
      readings[..readings.size - 1],
      nights_seen,
      min(end, readings.size - 1),
    )
  }
}
