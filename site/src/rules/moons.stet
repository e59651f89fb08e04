// The puzzles. The first few are made by hand, and generated strays follow them, up to number 9999.
import random
import ./bearing
import ./light
import ./record { Night, Reading }
import ./shape { Cut, Reach, Shape }

pub const last_number = 9999
pub type Number = Int where 1 <= it <= last_number

pub type Moon {
  pub readonly number: Number,
  pub readonly name: Text,
  pub readonly note: Text,
  pub readonly asteroid: Shape,
  pub readonly nights: List<Night>,
  pub readonly readings: List<Reading>,
}
  // With no readings, any stone would win.
  claim @nights.size >= 1
  claim every reading in @readings { 0 <= reading.night < @nights.size }
  claim record.has_each_moment_once(@readings, @nights)
  // So nothing that the telescope saw can be scored twice.
  claim every later, b in @readings {
    every a in @readings[..later] { a.night != b.night or a.view.turn != b.view.turn }
  }
  // Every moon can be won, since its asteroid was carved from the same blank as the model.
  claim every reading in @readings { record.is_within_margin(@asteroid, reading) }

// Each of `sidelights` is one night's angle from the sun to the telescope, in degrees clockwise.
// The margin is in hundredths of the blank's full brightness, and is kinder on the first moons.
data Plan { name: Text, note: Text, cuts: List<Cut>, sidelights: List<Int>, margin: u8 = 4 }
  where sidelights.size >= 1

const plans: List<Plan> = [
  Plan {
    name: "Pip",
    note: "A pebble with one flat side.",
    cuts: [cut(120, 5600)],
    sidelights: [-8, -70],
    margin: 6,
  },
  Plan {
    name: "Biscuit",
    note: "Something has taken two bites.",
    cuts: [cut(40, 6400), cut(165, 5400)],
    sidelights: [-10, 70],
    margin: 5,
  },
  Plan {
    name: "Flint",
    note: "Three blows made an arrowhead.",
    cuts: [cut(75, 4800), cut(200, 7400), cut(310, 5200)],
    sidelights: [10, -60, 100],
    margin: 5,
  },
  Plan {
    name: "Masquerade",
    note: "Three faces that pass for six.",
    cuts: [cut(20, 6000), cut(140, 6000), cut(260, 6000)],
    sidelights: [-8, 60, -100],
  },
  Plan {
    name: "Anvil",
    note: "Four faces, long and low.",
    cuts: [cut(0, 4400), cut(115, 7400), cut(175, 5600), cut(240, 7600)],
    sidelights: [-12, 65, -95],
  },
  Plan {
    name: "Old Tooth",
    note: "Five faces, and hardly any of the rim is left.",
    cuts: [cut(30, 7200), cut(95, 5200), cut(170, 7800), cut(235, 5600), cut(320, 6600)],
    sidelights: [12, -65, 100],
  },
]

pub const handmade_count = plans.size

pub fn Moon.new(number: Number) -> Moon {
  claim result.number == number

  // A logbook keeps only the number. Stet promises that `below` and `float` won't change from one
  // release to the next, and doesn't promise that of these two.
  claim random.Rng.between never called and random.Rng.chance never called

  plan = plan_for(number)
  asteroid = shape.carve(plan.cuts)
  nights = plan.sidelights.map(sidelight => night_at(sidelight, plan.margin))
  readings = record.observe(asteroid, nights, number)
  Moon { number, name: plan.name, note: plan.note, asteroid, nights, readings }
}

// The nights share out the record: each has the next stretch of it, and there are no others.
pub fn Moon.readings_on(self, night: Int) -> List<Reading> {
  spec first = night * record.readings_a_night
  claim if 0 <= night < @nights.size {
    result == @readings[first..first + record.readings_a_night]
  } else {
    result.is_empty()
  }

  @readings.filter(reading => reading.night == night)
}

pub proof fn each_reading_is_on_just_one_graph(moon: Moon, night: Int) {
  claim every reading in moon.readings {
    moon.readings_on(night).count_of(reading) == if night == reading.night { 1 } else { 0 }
  }
}

pub fn name_of(number: Number) -> Text { plan_for(number).name }

fn plan_for(number: Number) -> Plan { plans.get(number - 1) else stray(number) }

fn cut(degrees: Int, reach: Reach) -> Cut { Cut { facing: bearing.wrap(degrees), reach } }

// An asteroid that's lit from the side is fainter, and so it's measured less well.
fn night_at(sidelight: Int, percent: Int) -> Night {
  Night {
    telescope: bearing.wrap(light.sun + sidelight),
    margin: light.full * (percent * 80 + sidelight.abs()) / 8000,
  }
}

// A stray depends on its number alone, so it's the same whenever it's resumed.
fn stray(number: Number) -> Plan {
  var rng = random.new(number), cuts = List<Cut>()
  count = 3 + rng.below(3)
  first = rng.below(360)
  for i in 0..count {
    cuts.push(cut(first + i * 360 / count + rng.below(150 / count), 5000 + rng.below(2601)))
  }

  side = if rng.float() < 0.5 { 1 } else { -1 }
  Plan {
    name: "Stray {number}",
    note: "Nobody has named this one. It has {count} flat faces.",
    cuts,
    sidelights: [
      side * (8 + rng.below(9)),
      -side * (55 + rng.below(21)),
      side * (90 + rng.below(16)),
    ],
  }
}
