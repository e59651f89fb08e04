// Chisel a Passing Moon. The rules are in rules/, the page's vars are in state/, what's drawn on
// the canvases is in paint/, and the markup is in views/.
import ./state/commands
import ./views/bench { Bench }
import ./views/coach { Coach }
import ./views/nights { Nights }
import ./views/scoreboard { Scoreboard }
import ./views/toolbar { Toolbar }

view Page() {
  <div class="page dark" on.keydown={commands.hear(event)}>
    <header><h1>"Chisel a Passing Moon"</h1></header>
    <main>
      <Bench/>
      <Coach/>
      <Toolbar/>
      <div class="record"><Scoreboard/><Nights/></div>
    </main>
  </div>
}
