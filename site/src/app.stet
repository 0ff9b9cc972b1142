import ./aiming
import ./scene { Scene }
import ./session
import ./tags { Tags }
import ./tray { Tray }

view Page() {
  <main class="light">
    <header><h1>"Leggy " <span>"on the Windowsill"</span></h1></header>
    <div class="window"><Scene sill={session.board}/><Tags sill={session.board}/></div>
    <div class="controls">
      <p class="round">"Round {session.round} · {session.board.sun.label}"</p>
      <Tray/>
      <button id="grow" class="primary" disabled={aiming.aim is none} on.click={aiming.commit()}>
        "Grow"
      </button>
    </div>
  </main>
}
