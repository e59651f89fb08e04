// What a graph has at each angle. It runs on past a full turn, so that a dip near 0° is seen whole.
import ./record { Reading, degrees_between_readings, readings_a_night }

pub const last_degree = 390
pub const column_count = last_degree / degrees_between_readings + 1

// A place on a graph, and the reading that stands there.
pub data Column { degrees: Int, reading: Reading }

// Lays out one night's readings. These are only for showing, since some are there twice.
pub fn columns(readings: [Reading]) -> List<Column> {
  require readings.size == readings_a_night

  List.filled_by(column_count, i => {
    Column { degrees: i * degrees_between_readings, reading: readings[i % readings_a_night] }
  })
}
