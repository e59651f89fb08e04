// What a graph has at each angle. It runs on past a full turn, so that a dip near 0° is seen whole.
import ./bearing
import ./light { View, degrees_between_samples }
import ./moons { Moon }
import ./record { Reading, degrees_between_readings, readings_a_night }
import ./shape { Shape }

pub const last_degree = 390
pub const column_count = last_degree / degrees_between_readings + 1

// A place on a graph, and the reading that stands there.
pub data Column { degrees: Int, reading: Reading }

// Lays out one night's readings. These are only for showing, since some are there twice.
pub fn columns(readings: [Reading]) -> List<Column> {
  require readings.size == readings_a_night

  claim result.size == 27 and every i, column in result { column.degrees == 15 * i }
  claim every i, reading in readings { result[i].reading == reading }
  claim every early in result {
    every late in result {
      late.degrees != early.degrees + 360 or late.reading == early.reading
    }
  }

  List.filled_by(column_count, i => {
    Column { degrees: i * degrees_between_readings, reading: readings[i % readings_a_night] }
  })
}

// A curve begins within the first reading's column. It ends beyond the last one's, so that no part
// of that column lacks what it has a turn earlier.
const samples_in_half_a_column = degrees_between_readings / 2 / degrees_between_samples
const first_sample = -samples_in_half_a_column
const last_sample = last_degree / degrees_between_samples + samples_in_half_a_column + 1

// Lays out one turn of a curve. Each sample is an angle on the graph and a brightness.
pub fn samples(curve: [Int]) -> List<(Int, Int)> {
  require curve.size * degrees_between_samples == 360

  claim result.size == 82 and every i, sample in result { sample.0 == 5 * i - 5 }
  claim every sample in result { sample.1 == curve[sample.0.floor_mod(360) / 5] }
  claim every early in result {
    every late in result { late.0 != early.0 + 360 or late.1 == early.1 }
  }

  List.filled_by(last_sample - first_sample + 1, i => {
    sample = first_sample + i
    (sample * degrees_between_samples, curve[sample.floor_mod(curve.size)])
  })
}

// No bar is from another night or another moment, and no curve is out of step with the bars.
pub proof fn a_graph_is_true_at_every_angle(moon: Moon, night: Int, stone: Shape) {
  require 0 <= night < moon.nights.size

  spec telescope = moon.nights[night].telescope
  claim every column in columns(moon.readings_on(night)) {
    moon.readings.has(column.reading)
      and column.reading.night == night
      and column.reading.view == View { telescope, turn: bearing.wrap(column.degrees) }
  }

  claim every sample in samples(light.curve(stone, telescope)) {
    sample.1 == light.brightness(stone, View { telescope, turn: bearing.wrap(sample.0) })
  }
}
