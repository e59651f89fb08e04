// The dialog that lists the moons, each with the best stone that the player has carved for it.
import icons { Icon }
import widgets/dialog
import ../rules/logbook { Entry }
import ../rules/moons
import ../rules/shape
import ../state/play
import ./outline { Outline }

pub view Shelf(on.close) {
  <dialog.Dialog class="shelf" aria-label="Moons" on.close={on.close()}>
    <header>
      <h2>"Moons"</h2>
      <button class="ghost icon" aria-label="Close" on.click={on.close()}>
        <Icon name={icons.x}/>
      </button>
    </header>
    <ul>
      for number in play.logbook.listed() {
        entry = play.logbook.entry(number)
        is_current = number == play.game.moon.number
        <li>
          <button
            class="plain"
            class.carved={entry.best is not none}
            aria-current={if is_current { "true" } else { "false" }}
            autofocus={is_current}
            on.click={
              play.open(number)
              on.close()
            }
          >
            <Outline stone={shape.carve(entry.best else entry.cuts)}/>
            <strong>{moons.name_of(number)}</strong>
            <small>{progress(entry)}</small>
          </button>
        </li>
      }
    </ul>
  </dialog.Dialog>
}

fn progress(entry: Entry) -> Text {
  best = entry.best else return if entry.cuts.is_empty() { "Uncut" } else { "Under way" }
  slices = "Carved in {best.size.with_noun("slice", "slices")}"
  if entry.had_radar() { "{slices}, with radar" } else { slices }
}
