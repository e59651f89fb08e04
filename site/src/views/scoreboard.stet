// The moon's name, and the score, which has one pip for each reading.
import ../rules/record { Score }
import ../state/chisel
import ../state/keeping
import ../state/play

// The parts of the score. Every reading is in just one of them.
table Part   | label: Str {
  fitting    | "fit"
  too_bright | "too bright"
  too_dim    | "too dim"
  awaited    | "to come"
}

table count_of(score: Score, part: Part) -> Int {
  _ | :fitting    => score.fitting
  _ | :too_bright => score.too_bright
  _ | :too_dim    => score.too_dim
  _ | :awaited    => score.awaited
}

pub view Scoreboard() {
  live score = play.game.score_of(chisel.shown_model)

  <section class="scoreboard">
    <header>
      <hgroup><h2>{play.game.moon.name}</h2><p>{play.game.moon.note}</p></hgroup>
      <p class="score" role="status">
        <strong>"{@score.fitting}"</strong>" of {play.game.moon.readings.size} readings fit"
      </p>
    </header>
    <div class="pips" aria-hidden="true">
      for part in Part.all {
        for _pip in 0..count_of(@score, part) { <i class="part-{part.name}"></i> }
      }
    </div>
    <ul class="legend">
      for part in Part.all {
        <li class="part-{part.name}">"{count_of(@score, part)} {part.label}"</li>
      }
      <li class="curve">"your model"</li>
      if keeping.chosen is not none { <li class="curve rival">"kept stone"</li> }
    </ul>
  </section>
}
