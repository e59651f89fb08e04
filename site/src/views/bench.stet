// The big canvas, where the model spins and is cut.
import browser
import ../paint/color
import ../paint/ink { Pen }
import ../paint/marks
import ../paint/sky
import ../paint/stage { Stage }
import ../paint/stone
import ../rules/bearing { Point }
import ../rules/light
import ../state/chisel
import ../state/play
import ../state/pointing
import ../state/spin

pub view Bench() {
  <canvas
    class="bench"
    class.over-handle={chisel.pose is :over_handle(_)}
    class.cutting={chisel.pose is :cutting(_)}
    role="img"
    aria-label="Your model"
    on.mount={await ink.keep_painting(element, paint)}
    on.pointerdown={chisel.press(event, stage_of(event))}
    on.pointermove={chisel.move(event, stage_of(event))}
    on.pointerup={chisel.release(event, stage_of(event))}
    on.pointercancel={chisel.cancel(event)}
    on.pointerleave={chisel.leave()}
  ></canvas>
}

fn stage_of(event: PointerEvent) -> Stage {
  Stage { size: Point { x: event.width, y: event.height }, turn: spin.turn }
}

fn paint(pen: Pen, size: Point) {
  stage = Stage { size, turn: spin.turn }
  model = chisel.shown_model
  sky.paint_backdrop(pen, stage)
  stone.paint(pen, stage, model)
  glints = light.glints(model, spin.moment)
  tint = pointing.reading.map(reading => color.of(reading.judge(model))) else color.sunlight
  stone.paint_glints(pen, stage, glints, spin.moment.telescope, tint)
  for i, night in play.game.moon.nights[..play.game.nights_seen] {
    sky.paint_telescope(pen, stage, night.telescope, i, i == pointing.night)
  }

  paint_chisel(pen, stage)
}

fn paint_chisel(pen: Pen, stage: Stage) {
  for cut in chisel.shown_model.cuts() { marks.paint_handle(pen, stage, cut, false) }
  match chisel.pose {
    :away => {}
    :over_handle(cut) => marks.paint_handle(pen, stage, cut, true)
    :aiming(blade) => {
      marks.paint_waste(pen, stage, chisel.shown_model, blade)
      marks.paint_blade(pen, stage, blade, false)
    }
    :cutting(stroke) => {
      marks.paint_blade(pen, stage, stroke.blade, true)
      marks.paint_handle(pen, stage, stroke.blade, true)
    }
  }
}
