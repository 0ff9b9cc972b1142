import ./game
import ./scene { Scene }

view Page() {
  <main class="light">
    <div class="window"><Scene sill={game.opening()}/></div>
  </main>
}
