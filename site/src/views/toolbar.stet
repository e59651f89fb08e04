// The buttons under the stage.
import icons { Icon }
import ../state/spin

pub view Toolbar() {
  <div class="toolbar">
    <button class="ghost" on.click={spin.toggle()}>
      if spin.is_stopped {
        <Icon name={icons.play}/>"Spin"
      } else {
        <Icon name={icons.pause}/>"Pause"
      }
    </button>
  </div>
}
