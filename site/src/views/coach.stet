// The panel under the stage, which says what's going on and what to try.
import ../rules/record { Reading }
import ../state/chisel { Stroke }
import ../state/message { Message }
import ../state/play
import ../state/pointing
import ./victory { Victory }
import ./words

pub view Coach() {
  live is_close_call =
    pointing.reading is some(reading) and words.is_close_call(reading, chisel.shown_model)

  <section class="coach" class.crowded={@is_close_call}>
    if pointing.reading is some(reading) {
      <ReadingNotes reading={reading}/>
    } else if chisel.pose is :cutting(stroke) {
      <StrokeNotes stroke={stroke}/>
    } else if message.shown is some(told) {
      <h3 class="loss">{words_for(told)}</h3>
    } else if play.is_won {
      <Victory/>
    } else {
      <NextStep/>
    }
  </section>
}

view ReadingNotes(reading: Reading) {
  <h3 class="verdict-{reading.judge(chisel.shown_model).name}">
    {words.headline(reading, chisel.shown_model)}
  </h3>
  <p>{words.figures(reading, chisel.shown_model)}</p>

  // A reading can be held through a stroke, and mustn't hide the warning or the message.
  if chisel.cutting_away > 0 {
    <LossWarning/>
  } else if message.shown is some(told) {
    <p class="loss">{words_for(told)}</p>
  } else {
    <p>
      {words.advice(reading, chisel.shown_model)}
      if pointing.held != reading { " Click to hold this view." }
    </p>
  }
}

view StrokeNotes(stroke: Stroke) {
  is_by_keys = stroke.pointer is none
  finish = if is_by_keys { "Press Enter" } else { "Let go" }

  if chisel.shown_model.cuts().has(stroke.blade) {
    <h3>"{finish} to slice here"</h3>
    if is_by_keys {
      <KeyNotes/>
    } else {
      <p>"Move round the stone to slide the curve's dips along, and inward to deepen them."</p>
    }
  } else if stroke.replaces is not none {
    <h3>"{finish} to remove this slice"</h3>
    <p>"The stone grows back where it was."</p>
  } else if is_by_keys {
    <h3>"Press Down to reach the stone"</h3>
    <KeyNotes/>
  } else {
    <h3>"Drag inward to reach the stone"</h3>
    <p>"If you let go here, nothing is cut."</p>
  }

  if chisel.cutting_away > 0 { <LossWarning/> }
}

view LossWarning() {
  <p class="loss">"This also cuts away {other_slices(chisel.cutting_away)}."</p>
}

fn words_for(told: Message) -> Text {
  match told {
    :cut_away(count) => {
      "That cut away {other_slices(count)}. Undo brings {if count == 1 { "it" } else { "them" }} back."
    }
    :nothing_across => "There's nothing to slice on the other side."
  }
}

fn other_slices(count: Int) -> Text { count.with_noun("other slice", "other slices") }

view KeyNotes() {
  <p>
    "Left and Right move round the stone, Down cuts deeper and Up eases back. Hold Shift to go faster."
  </p>
}

view NextStep() {
  if not play.game.echoes.is_empty() {
    faces = play.game.moon.asteroid.cuts().size
    <h3 class="truth">
      "Radar has found {play.game.echoes.size} of {faces.with_noun("flat face", "flat faces")}"
    </h3>
    <p>
      "Slice at each violet ring, or drag a handle onto it. To remove a slice that doesn't belong, drag it off the stone."
    </p>
  } else if play.game.model.cuts().is_empty() {
    <h3>"Cut the stone until its gold curve runs through every bar"</h3>
    <p>"Point at a red reading to see which facets are responsible."</p>
    <p>"To slice, press on the stone, drag to aim, and let go."</p>
  } else if play.game.nights_seen == 1 {
    <h3>"Keep going until every bar is green"</h3>
    <p>"Drag a white handle to move its slice, or drag it off the stone to remove it."</p>
  } else {
    <h3>"Night {play.game.nights_seen} sees the stone from the side"</h3>
    <p>
      "A flat face now flashes as a peak. On night 1 a slice looked much like its opposite, so "
      "Keep this stone, then try Swap sides, or double-click a handle to send it across."
    </p>
  }
}
