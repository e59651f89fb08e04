// What a graph has at each angle. It runs on past a full turn, so that a dip near 0° is seen whole.
import ./light { degrees_between_samples }
import ./record { Reading, degrees_between_readings, readings_a_night }

pub const last_degree = 390
pub const column_count = last_degree / degrees_between_readings + 1

// A place on a graph, and the reading that stands there.
pub data Column { degrees: Int, reading: Reading }

// Lays out one night's readings. These are only for showing, since some are there twice.
pub fn columns(readings: [Reading]) -> List<Column> {
  require readings.size == readings_a_night

  List.filled_by(column_count, i => {
    Column { degrees: i * degrees_between_readings, reading: readings[i % readings_a_night] }
  })
}

// A curve begins within the first reading's column. It ends beyond the last one's, so that no part
// of that column lacks what it has a turn earlier.
const samples_in_half_a_column = degrees_between_readings / 2 / degrees_between_samples
const first_sample = -samples_in_half_a_column
const last_sample = last_degree / degrees_between_samples + samples_in_half_a_column + 1

// Lays out one turn of a curve. Each sample is an angle on the graph and a brightness.
pub fn samples(curve: [Int]) -> List<(Int, Int)> {
  require curve.size * degrees_between_samples == 360

  List.filled_by(last_sample - first_sample + 1, i => {
    sample = first_sample + i
    (sample * degrees_between_samples, curve[sample.floor_mod(curve.size)])
  })
}
