// The record, with a graph for each night that has come.
import browser
import icons { Icon }
import ../paint/graph
import ../paint/ink { Pen }
import ../paint/plot { Plot }
import ../rules/bearing { Point }
import ../rules/light { View }
import ../rules/record
import ../state/chisel
import ../state/play
import ../state/spin

pub view Nights() {
  for night in 0..play.game.moon.nights.size {
    if night < play.game.nights_seen {
      <SeenNight night={night}/>
    } else {
      <AwaitedNight night={night}/>
    }
  }
}

view SeenNight(night: Int) {
  live readings = play.game.moon.readings_on(night)
  live score = record.score(chisel.shown_model, @readings, play.game.nights_seen)

  <section class="night seen" class.watched={night == spin.night}>
    <header>
      <Title night={night}/>
      <p class="count" class.fits={@score.fitting == @score.seen()}>
        "{@score.fitting} of {@score.seen()} fit"
      </p>
    </header>
    <Graph night={night}/>
  </section>
}

view AwaitedNight(night: Int) {
  <section class="night awaited">
    <header><Title night={night}/></header>
    <div>
      <p>"These readings arrive when your model fits night {night}."</p>
      if night == play.game.nights_seen {
        <button class="small" on.click={play.wait_a_night()}>
          <Icon name={icons.telescope}/>"Look now"
        </button>
      }
    </div>
  </section>
}

view Title(night: Int) {
  live sidelight = bearing.gap(light.sun, play.game.moon.nights[night].telescope)

  <h3>"Night {night + 1}"</h3>
  <small>"seen {@sidelight}° from the sun's direction"</small>
}

view Graph(night: Int) {
  live telescope = play.game.moon.nights[night].telescope
  live readings = play.game.moon.readings_on(night)
  live range = plot.range_for(@readings)
  live curve = light.curve(chisel.shown_model, @telescope)
  live ghost_curve = chisel.ghost.map(ghost => light.curve(ghost, @telescope))

  fn paint(pen: Pen, size: Point) {
    frame = Plot { size, range: @range }
    graph.paint_axes(pen, frame)
    for reading in @readings { graph.paint_reading(pen, frame, reading, chisel.shown_model) }
    graph.paint_curve(pen, frame, @curve)
    if @ghost_curve is some(ghost_curve) { graph.paint_ghost(pen, frame, ghost_curve) }
    now = light.brightness(chisel.shown_model, View { ..spin.moment, telescope: @telescope })
    graph.paint_playhead(pen, frame, spin.turn, now, night == spin.night)
  }

  <canvas
    role="img"
    aria-label="Night {night + 1}'s readings"
    on.mount={await ink.keep_painting(element, (pen, size) => paint(pen, size))}
  ></canvas>
}
