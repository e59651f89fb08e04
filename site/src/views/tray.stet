// The stones that are kept on this moon, and the buttons for them.
import icons { Icon }
import ../rules/shape { Cut }
import ../state/keeping
import ../state/play
import ./outline { Outline }

pub view Tray() {
  <div class="tray" role="group" aria-label="Kept stones" tabindex="-1">
    <button class="ghost keep" disabled={not keeping.can_keep} on.click={keeping.keep()}>
      <Icon name={icons.bookmark}/>"Keep"
    </button>
    <div class="stones">
      if keeping.stones.is_empty() { <p>"Keep up to three stones to compare."</p> }
      for i, cuts in keeping.stones key i { <KeptStone number={i + 1} cuts={cuts}/> }
    </div>
    if keeping.chosen is not none {
      <div class="offers">
        <button class="small" on.click={keeping.use_chosen()}>"Use"</button>
        <button class="small" on.click={keeping.discard_chosen()}>"Discard"</button>
      </div>
    }
  </div>
}

view KeptStone(number: Int, cuts: List<Cut>) {
  live stone = shape.carve(cuts)
  live score = play.game.score_of(@stone)
  live count = "{@score.fitting} of {@score.seen()} fit"

  <button
    class="plain kept"
    aria-label="Kept stone {number}: {@count}"
    aria-pressed={if keeping.chosen == cuts { "true" } else { "false" }}
    on.click={keeping.toggle_choice(cuts)}
  >
    <Outline stone={@stone}/><span>{@count}</span>
  </button>
}
