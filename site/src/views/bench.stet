// The big canvas, where the model spins and is cut.
import browser
import ../paint/color
import ../paint/ink { Pen }
import ../paint/sky
import ../paint/stage { Stage }
import ../paint/stone
import ../rules/bearing { Point }
import ../rules/light
import ../state/play
import ../state/spin

pub view Bench() {
  <canvas
    class="bench"
    role="img"
    aria-label="Your model"
    on.mount={await ink.keep_painting(element, paint)}
  ></canvas>
}

fn paint(pen: Pen, size: Point) {
  stage = Stage { size, turn: spin.turn }
  model = play.game.model
  sky.paint_backdrop(pen, stage)
  stone.paint(pen, stage, model)
  glints = light.glints(model, spin.moment)
  stone.paint_glints(pen, stage, glints, spin.moment.telescope, color.sunlight)
  for i, night in play.game.moon.nights[..play.game.nights_seen] {
    sky.paint_telescope(pen, stage, night.telescope, i, i == spin.night)
  }
}
