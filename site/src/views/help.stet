// The dialog that explains the game.
import icons { Icon }
import widgets/dialog
import widgets/shortcuts
import ../state/commands

pub view Help(on.close) {
  <dialog.Dialog class="help" aria-label="How to play" on.close={on.close()}>
    <header>
      <h2>"How to play"</h2>
      <button class="ghost icon" aria-label="Close" on.click={on.close()}>
        <Icon name={icons.x}/>
      </button>
    </header>
    <p>
      "A small asteroid is circling Earth for a few months. It's too far off to be more than a dot, "
      "but the dot brightens and fades as it spins. Your job is to find a shape that does the same."
    </p>
    <ol>
      <li>
        <strong>"Read the record. "</strong>
        "Each bar is one reading, as tall as its margin, and 100% is the uncut stone in full sun. "
        "The gold curve is your model as it turns. "
        "Each graph runs on past a full turn to 390°, so that a peak or a dip near 0° shows whole. "
        "A night's heading counts the readings where your model is too bright (▼) or too dim (▲), and those that repeat count once."
      </li>
      <li>
        <strong>"Point at a mismatch. "</strong>
        "The facets responsible light up. A facet shines only while it faces both the sun and the telescope."
      </li>
      <li>
        <strong>"Slice. "</strong>
        "Press on the stone, drag to aim, and let go. Drag a handle to move its slice, or off the stone to remove it."
      </li>
      <li>
        <strong>"Fit every night. "</strong>
        "Later nights look from other angles. Any shape that fits all the readings wins, even if it isn't the real one."
      </li>
      <li>
        <strong>"Try the other side. "</strong>
        "Night 1 can hardly tell a slice from its opposite. Swap sides moves every slice half a turn round. "
        "Double-click or double-tap a handle to send just that slice across, if there's stone there to cut."
      </li>
      <li>
        <strong>"Keep rivals. "</strong>
        "Keep sets aside a copy of your stone, up to three for each moon, and shows how many readings each fits. "
        "Choose one to see its outline and its curves in dots, and choose it again to stop. "
        "Use makes your stone a copy of it, which Undo takes back. Discard removes it for good."
      </li>
    </ol>
    <p>"Where a curve goes beyond a graph's range, it runs faintly along the edge."</p>
    <h3>"Keys"</h3>
    <p>
      "On the stone, the arrows aim a slice, Enter cuts, N grips the next slice, X sends it across and Delete removes it. "
      "On a graph, Left and Right step through the readings."
    </p>
    <shortcuts.Sheet commands={commands.all}/>
  </dialog.Dialog>
}
