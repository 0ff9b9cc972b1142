// The rules, in brief beside the game and in full in a dialog.
import icons { Icon }
import widgets/dialog
import widgets/shortcuts
import ./keyboard
import ./outcome { flower_price }
import ./plant { strain_limit }
import ./tiles { Build, Tile }
import ./tray { TilePicture }

var is_open = false

pub fn open() { @is_open = true }

pub view Reminders() {
  <ul class="reminders">
    <li><Icon name={icons.sun}/><span><b>"Sunny"</b>" plants draw short, sturdy tiles."</span></li>
    <li>
      <Icon name={icons.cloud}/>
      <span>
        <b>"Shaded"</b>" plants draw long, spindly ones, which bend toward the sun as it moves."
      </span>
    </li>
    <li>
      <Icon name={icons.scale}/>
      <span>"A "<b>"strain"</b>" of over {strain_limit} topples the pot."</span>
    </li>
  </ul>
}

pub view Help() {
  if not @is_open { return }
  <dialog.Dialog class="help" aria-label="The rules" on.close={@is_open = false}>
    <header>
      <h2>"How to play"</h2>
      <button class="primary" on.click={@is_open = false}>"Got it"</button>
    </header>
    <Rules/>
    <details>
      <summary>"Keys"</summary>
      <shortcuts.Sheet commands={keyboard.commands}/>
    </details>
  </dialog.Dialog>
}

view Rules() {
  <h3>"Grow"</h3>
  <p>
    "Each round, you and the computer take turns to grow two of your three plants. A stem tile "
    "goes on the tip, and a leaf tile on any joint of the stalk. Stems can slip behind leaves, "
    "but nothing else may share a spot. If a tile fits, you must grow or prune."
  </p>
  <h3>"Prune"</h3>
  <p>
    "You and the computer each have one cut a game. Instead of growing, pick up the shears for a "
    "plant that hasn't grown this round, and choose any leaf or length of stem but the seedling's "
    "first four pieces. It comes off, with all that grows from it. That uses your turn and the "
    "plant's tiles, but it keeps its sugar. Light and strain change at once, so cutting off a "
    "counterweight can topple the pot."
  </p>
  <h3>"Pass"</h3>
  <p>
    "If no tile fits but you could prune, you may pass, and keep your cut and your tiles. If you "
    "can neither grow nor prune, you miss the turn."
  </p>
  <h3>"Store sugar"</h3>
  <p>
    "Then each leaf that the sunlight touches, even partly, stores one sugar. A drooping leaf is "
    "starved: no sunlight touches it, so it stores none. The first plant with {flower_price} "
    "blooms and wins. If several get there at once, the one with most wins. To see which leaves "
    "are a plant's, point at its tag, tap it, or reach it with Tab."
  </p>
  <h3>"Draw"</h3>
  <p>"Every plant draws two new tiles. The computer draws the same way, and never sees yours."</p>
  <Bag build={:sturdy} caption="Sunny, with over half of its leaves lit: sturdy tiles"/>
  <Bag build={:spindly} caption="Shaded, with half or fewer: spindly tiles"/>
  <h3>"Stay upright"</h3>
  <p>
    "Each piece strains its pot by how far out it reaches, so balance one side with the other. "
    "Spindly stems also bend toward the sun, which steps right each round and then starts again "
    "on the left. Past a strain of {strain_limit}, the pot falls for good. Lose all three, and "
    "you lose the game."
  </p>
}

view Bag(build: Build, caption: Str) {
  <figure class="side-you {build.name}">
    <figcaption>{caption}</figcaption>
    for tile in Tile.all {
      if tile.build == build { <TilePicture tile={tile}/> }
    }
  </figure>
}
