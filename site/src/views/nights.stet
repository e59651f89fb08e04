// The record, with a graph for each night that has come.
import icons { Icon }
import ../rules/bearing
import ../rules/light
import ../rules/record
import ../state/chisel
import ../state/play
import ../state/pointing
import ./night_graph { NightGraph }

pub view Nights() {
  for night in 0..play.game.moon.nights.size {
    if night < play.game.nights_seen {
      <SeenNight night={night}/>
    } else {
      <AwaitedNight night={night}/>
    }
  }
}

view SeenNight(night: Int) {
  live readings = play.game.moon.readings_on(night)
  live score = record.score(chisel.shown_model, @readings, play.game.nights_seen)

  <section class="night seen" class.watched={night == pointing.night}>
    <header>
      <Title night={night}/>
      <p class="count" class.fits={@score.fitting == @score.seen()}>
        "{@score.fitting} of {@score.seen()} fit"
      </p>
      <p
        class="misses"
        role="img"
        aria-label="{@score.too_bright} too bright, {@score.too_dim} too dim"
      >
        <span class="too-bright">"▼"</span>" {@score.too_bright} "
        <span class="too-dim">"▲"</span>" {@score.too_dim}"
      </p>
    </header>
    <NightGraph night={night}/>
  </section>
}

view AwaitedNight(night: Int) {
  <section class="night awaited">
    <header><Title night={night}/></header>
    <div>
      <p>"These readings arrive once your model fits all the earlier ones."</p>
      if night == play.game.nights_seen {
        <button class="small" on.click={play.wait_a_night()}>
          <Icon name={icons.telescope}/>"Look now"
        </button>
      }
    </div>
  </section>
}

view Title(night: Int) {
  live sidelight = bearing.gap(light.sun, play.game.moon.nights[night].telescope)

  <h3>"Night {night + 1}"</h3>
  <small>
    <span class="wordy">"seen "</span>
    "{@sidelight}° from the sun"
    <span class="wordy">"'s direction"</span>
  </small>
}
