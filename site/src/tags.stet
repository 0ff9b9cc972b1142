// The tag under each pot, with its sugar, its light and its strain.
import icons { Icon }
import ./aiming
import ./forecast
import ./outcome { flower_price }
import ./plant { Plant, Pot, strain_limit }
import ./session
import ./sill { Sill }
import ./spotlight
import ./strain { Strain, with_arrow }

pub view Tags() {
  sill = aiming.shown.sill

  <ul class="tags" aria-label="The pots">
    for pot in Pot.all {
      <spotlight.Tag
        pot={pot}
        class="tag side-{pot.side.name}"
        class.ripe={
          sill.plant(pot) is some(found) and outcome.is_ripe(found, sill) and aiming.awaits_harvest
        }
        class.fallen={not session.board.has(pot)}
        id="tag-{pot.name}"
      >
        <h3>
          "{pot.label} "
          <small>
            if pot.side == :you { "yours" } else { "rival" }
          </small>
        </h3>
        if sill.plant(pot) is some(standing) {
          <Sugar plant={standing} sill={sill}/>
          <Gauge pull={aiming.strain_on(standing)}/>
        } else if aiming.shown.toppling.first_where(other => other.pot == pot) is some(toppling) {
          <Toppling pull={aiming.strain_on(toppling)}/>
        } else {
          <p>"Toppled"</p>
        }
      </spotlight.Tag>
    }
  </ul>
}

fn percent_of_flower(sugar: Int) -> Int { min(100, sugar * 100 / flower_price) }

view Sugar(plant: Plant, sill: Sill) {
  coming = if aiming.awaits_harvest { sill.lit_count(plant) } else { 0 }
  is_sunny = sill.earned_build(plant) == :sturdy

  <p class="sugar">
    <span><b>{plant.sugar}</b><span class="detail">"/{flower_price} sugar"</span></span>
    if coming > 0 { <b class="coming">" +{coming}"</b> }
  </p>
  <div class="jar" aria-hidden="true">
    <div class="to-come" style.width="{percent_of_flower(plant.sugar + coming)}%"></div>
    <div class="stored" style.width="{percent_of_flower(plant.sugar)}%"></div>
  </div>
  <p class="exposure" class.shaded={not is_sunny}>
    <span>
      <Icon name={if is_sunny { icons.sun } else { icons.cloud }}/>
      <span class="detail">
        if is_sunny { " Sunny " } else { " Shaded " }
      </span>
    </span>
    <span>"{sill.lit_count(plant)}/{plant.leaves().size}"</span>
  </p>
}

view Toppling(pull: Strain) {
  <p class="fate toppling">{forecast.of_toppling(pull, aiming.prospect)}</p>
  <Gauge pull={pull}/>
}

// The gauge runs a little past the limit at each end.
fn gauge_percent(lean: Int) -> Int { (50 + lean * 40 / strain_limit).clamp(3, 97) }

// It reads like a spirit level, with a ring where the bubble will be under the next sun.
view Gauge(pull: Strain) {
  <div class="level" aria-hidden="true">
    if pull.next is some(next) {
      <div class="bubble next" style.left="{gauge_percent(next)}%"></div>
    }
    <div class="bubble now" style.left="{gauge_percent(pull.now)}%"></div>
  </div>
  <p class="strain {pull.danger().name}">
    <b><span class="sr-only">"Strain "</span>"{with_arrow(pull.now)} "</b>
    if pull.next is some(next) { <span>"next {with_arrow(next)}"</span> }
  </p>
}
