// One night's graph. To a keyboard or a screen reader, it's a slider over that night's readings.
import browser
import ../paint/graph
import ../paint/ink { Pen }
import ../paint/plot { Plot }
import ../rules/bearing { Point }
import ../rules/light { View }
import ../rules/record { Reading }
import ../state/chisel
import ../state/play
import ../state/pointing
import ../state/spin
import ./words

pub view NightGraph(night: Int) {
  live telescope = play.game.moon.nights[night].telescope
  live readings = play.game.moon.readings_on(night)
  live range = plot.range_for(@readings)
  live curve = light.curve(chisel.shown_model, @telescope)
  live ghost_curve = chisel.ghost.map(ghost => light.curve(ghost, @telescope))
  live pinned_column = @readings.find_where(reading => reading == pointing.pinned)
  live spoken = @readings[@pinned_column else 0]

  fn reading_under(event: PointerEvent) -> Reading {
    @readings[plot.column_at(event.x, event.width)]
  }

  fn step(columns: Int) {
    column = @pinned_column.map(it => it + columns) else 0
    pointing.pin(@readings[column.floor_mod(@readings.size)])
  }

  fn paint(pen: Pen, size: Point) {
    frame = Plot { size, range: @range }
    graph.paint_axes(pen, frame)
    for reading in @readings {
      is_pinned = reading == pointing.pinned
      if is_pinned or reading == pointing.reading {
        graph.paint_column(pen, frame, reading, is_pinned)
      }

      graph.paint_reading(pen, frame, reading, chisel.shown_model)
    }

    graph.paint_curve(pen, frame, @curve)
    if @ghost_curve is some(ghost_curve) { graph.paint_ghost(pen, frame, ghost_curve) }
    now = light.brightness(chisel.shown_model, View {
      telescope: @telescope,
      turn: spin.whole_turn,
    })

    graph.paint_playhead(pen, frame, spin.turn, now, night == pointing.night)
  }

  <canvas
    role="slider"
    tabindex="0"
    aria-label="Night {night + 1}'s readings"
    aria-valuemin="0"
    aria-valuemax={360 - record.degrees_between_readings}
    aria-valuenow={@spoken.view.turn}
    aria-valuetext="{words.headline(@spoken, play.game.model)}. {words.figures(@spoken, play.game.model)}"
    on.mount={await ink.keep_painting(element, (pen, size) => paint(pen, size))}
    on.pointermove={pointing.hover(reading_under(event))}
    on.pointerleave={pointing.leave()}
    on.click={pointing.toggle_pin(reading_under(event))}
    on.keydown.left.prevent={step(-1)}
    on.keydown.right.prevent={step(1)}
  ></canvas>
}
