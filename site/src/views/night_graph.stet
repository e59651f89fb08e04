// One night's graph. To a keyboard or a screen reader, it's a slider over that night's readings.
import browser
import ../paint/graph { Graph }
import ../paint/ink
import ../paint/plot
import ../rules/light
import ../rules/record { Reading }
import ../rules/span
import ../state/chisel
import ../state/keeping
import ../state/play
import ../state/pointing
import ../state/spin
import ./words

pub view NightGraph(night: Int) {
  live telescope = play.game.moon.nights[night].telescope
  live readings = play.game.moon.readings_on(night)
  live columns = span.columns(@readings)
  live range = plot.range_for(@readings)
  live curve = light.curve(chisel.shown_model, @telescope)
  live ghost_curve = chisel.ghost.map(ghost => light.curve(ghost, @telescope))
  live rival_curve = keeping.rival.map(rival => light.curve(rival, @telescope))
  live held_column = @readings.find_where(reading => reading == pointing.held)
  live spoken = @readings[@held_column else 0]

  fn reading_under(event: PointerEvent) -> Reading {
    @columns[plot.column_at(event.x, event.width)].reading
  }

  fn step(places: Int) {
    column = @held_column.map(it => it + places) else 0
    pointing.hold(@readings[column.floor_mod(@readings.size)])
  }

  fn describe() -> Graph {
    Graph {
      columns: @columns,
      range: @range,
      model: chisel.shown_model,
      curve: @curve,
      ghost_curve: @ghost_curve,
      rival_curve: @rival_curve,
      pointed: pointing.reading,
      held: pointing.held,
      turn: spin.turn,
      watched: if night == pointing.night { spin.moment } else { none },
    }
  }

  <canvas
    role="slider"
    tabindex="0"
    aria-label="Night {night + 1}'s readings"
    aria-valuemin="0"
    aria-valuemax={360 - record.degrees_between_readings}
    aria-valuenow={@spoken.view.turn}
    aria-valuetext="{words.headline(@spoken, play.game.model)}. {words.figures(@spoken, play.game.model)}"
    on.mount={await ink.keep_painting(element, () => describe(), graph.paint)}
    on.pointermove={pointing.hover(reading_under(event))}
    on.pointerleave={pointing.leave()}
    on.click={pointing.toggle_hold(reading_under(event))}
    on.keydown.left.prevent={step(-1)}
    on.keydown.right.prevent={step(1)}
  ></canvas>
}
