// The whole picture on the stage.
import browser
import ../rules/bearing { Point }
import ../rules/light { View }
import ../rules/record { Night }
import ../rules/shape { Cut, Shape }
import ../state/chisel { Pose }
import ./color { Color }
import ./eyepiece
import ./flourish { Flourish }
import ./ink { Pen }
import ./marks
import ./sky
import ./stage { Stage }
import ./stone

pub data Scene {
  model: Shape,
  turn: F64,
  nights: List<Night>,
  moment: View,
  asteroid_brightness: Int,
  glow: Color,
  chisel: Pose,
  flourishes: List<Flourish>,
  echoes: List<Cut>,
  // The kept stone that's being compared with the model.
  rival: Shape?,
  // The hidden asteroid's outline, once the game is won.
  truth: List<Point>?,
}

pub fn paint(pen: Pen, size: Point, scene: Scene) {
  stage = Stage { size, turn: scene.turn }
  sky.paint_backdrop(pen, stage, scene.nights[0].telescope)
  stone.paint(pen, stage, scene.model)
  glints = light.glints(scene.model, scene.moment)
  stone.paint_glints(pen, stage, glints, scene.moment.telescope, scene.glow)
  for i, night in scene.nights {
    sky.paint_telescope(pen, stage, night.telescope, i, night.telescope == scene.moment.telescope)
  }

  eyepiece.paint(pen, stage, scene.asteroid_brightness, light.brightness(scene.model, scene.moment))
  match scene.truth {
    some(outline) => marks.paint_truth(pen, stage, outline)
    none => for echo in scene.echoes { marks.paint_echo(pen, stage, echo) }
  }

  if scene.rival is some(rival) { marks.paint_rival(pen, stage, rival) }
  for each in scene.flourishes { flourish.paint(pen, stage, each) }
  paint_chisel(pen, stage, scene)
}

fn paint_chisel(pen: Pen, stage: Stage, scene: Scene) {
  for cut in scene.model.cuts() { marks.paint_handle(pen, stage, cut, false) }
  match scene.chisel {
    :away => {}
    :over_handle(cut) => marks.paint_handle(pen, stage, cut, true)
    :aiming(blade) => {
      marks.paint_waste(pen, stage, scene.model, blade)
      marks.paint_blade(pen, stage, blade, false)
    }
    :cutting(stroke) => {
      marks.paint_blade(pen, stage, stroke.blade, true)
      marks.paint_handle(pen, stage, stroke.blade, true)
    }
  }
}
