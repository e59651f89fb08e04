// The buttons under the stage.
import icons { Icon }
import ../state/play
import ../state/spin

pub view Toolbar() {
  <div class="toolbar">
    <button class="ghost" on.click={spin.toggle()}>
      <Icon name={if spin.is_stopped { icons.play } else { icons.pause }}/>
      <span class="optional pause">
        if spin.is_stopped { "Spin" } else { "Pause" }
      </span>
    </button>
    <button class="ghost" disabled={not play.can_undo} on.click={play.step_back()}>
      <Icon name={icons.undo_2}/><span class="optional">"Undo"</span>
    </button>
    <button class="ghost" disabled={not play.can_redo} on.click={play.step_forward()}>
      <Icon name={icons.redo_2}/><span class="optional">"Redo"</span>
    </button>
    <button class="ghost" disabled={play.is_uncut} on.click={play.recut_with_undo([])}>
      <Icon name={icons.circle}/><span>"Fresh stone"</span>
    </button>
    <button class="ghost" disabled={not play.can_ping} on.click={play.ping()}>
      <Icon name={icons.radar}/><span>"Radar hint"</span>
    </button>
    <button class="ghost" disabled={play.is_uncut} on.click={play.swap_sides()}>
      <Icon name={icons.arrow_left_right}/><span>"Swap sides"</span>
    </button>
    <p class="end muted slices">{play.game.model.cuts().size.with_noun("slice", "slices")}</p>
  </div>
}
