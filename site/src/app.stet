import ./forecast { PlacingButtons }
import ./prompt { Prompt }
import ./scene { Scene }
import ./session
import ./tags { Tags }
import ./tray { Tray }

view Page() {
  <main class="light">
    <header><h1>"Leggy " <span>"on the Windowsill"</span></h1></header>
    <div class="window"><Scene/><Tags/></div>
    <div class="controls">
      <p class="round">"Round {session.round} · {session.board.sun.label}"</p>
      <Prompt/>
      <Tray/>
      <PlacingButtons/>
    </div>
  </main>
}
