import ./forecast { PlacingButtons }
import ./prompt { Prompt, RoundLine }
import ./scene { Scene }
import ./tags { Tags }
import ./tray { Tray }

view Page() {
  <main class="light">
    <header><h1>"Leggy " <span>"on the Windowsill"</span></h1></header>
    <div class="window"><Scene/><Tags/></div>
    <div class="controls">
      <RoundLine/>
      <Prompt/>
      <Tray/>
      <PlacingButtons/>
    </div>
  </main>
}
