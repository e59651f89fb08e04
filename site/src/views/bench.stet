// The big canvas, where the model spins and is cut.
import browser
import ../paint/color
import ../paint/ink
import ../paint/scene { Scene }
import ../paint/stage { Stage }
import ../rules/bearing { Point }
import ../rules/light
import ../rules/likeness
import ../state/chisel
import ../state/fanfare
import ../state/keeping
import ../state/play
import ../state/pointing
import ../state/spin

live truth: List<Point>? = if play.is_won {
  likeness.overlay(play.game.moon.asteroid, play.game.model)
} else {
  none
}

// The context menu is turned off, since it would swallow the release that ends a stroke.
pub view Bench() {
  <canvas
    class="bench"
    class.over-handle={chisel.pose is :over_handle(_)}
    class.cutting={chisel.pose is :cutting(_)}
    role="application"
    tabindex="0"
    aria-label="Your model. The arrow keys aim a slice, and Enter cuts."
    on.mount={await ink.keep_painting(element, describe, scene.paint)}
    on.pointerdown={chisel.press(event, stage_of(event))}
    on.pointermove={chisel.move(event, stage_of(event))}
    on.pointerup={chisel.release(event, stage_of(event))}
    on.pointercancel={chisel.cancel(event)}
    on.pointerleave={chisel.leave()}
    on.contextmenu={event.prevent_default()}
    on.keydown={chisel.press_key(event, spin.moment.turn)}
    on.blur={chisel.put_down_keys()}
  ></canvas>
}

fn stage_of(event: PointerEvent) -> Stage {
  Stage { size: Point { x: event.width, y: event.height }, turn: spin.turn }
}

fn describe() -> Scene {
  model = chisel.shown_model
  Scene {
    model,
    turn: spin.turn,
    nights: play.game.moon.nights[..play.game.nights_seen],
    moment: spin.moment,
    asteroid_brightness: light.brightness(play.game.moon.asteroid, spin.moment),
    glow: pointing.reading.map(reading => color.of(reading.judge(model))) else color.sunlight,
    chisel: chisel.pose,
    flourishes: fanfare.playing,
    echoes: play.game.echoes,
    rival: keeping.rival,
    truth: @truth,
  }
}
