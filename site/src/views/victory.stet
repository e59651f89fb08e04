// What the coach says once the model fits the whole record.
import icons { Icon }
import ../rules/likeness
import ../rules/moons
import ../state/play

pub view Victory() {
  live moon = play.game.moon
  live slices = play.game.model.cuts().size.with_noun("slice", "slices")
  live shared = likeness.percent_shared(play.game.model, @moon.asteroid)

  <div class="victory">
    <div>
      <h3>"You've carved {@moon.name}!"</h3>
      <p>
        "All {@moon.readings.size} readings fit, with {@slices}. "
        <span class="truth">"The real one is outlined in violet,"</span>
        " and yours is {@shared}% like it."
      </p>
    </div>
    if moons.Number.of(@moon.number + 1) is some(next) {
      <button class="primary" on.click={play.open(next)}>
        "Next moon"<Icon name={icons.arrow_right}/>
      </button>
    }
  </div>
}
