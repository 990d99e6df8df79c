// The column beside the cave, with the goals, the pillars and the ending's card.
import icons { Icon }
import ./aim
import ./caves/levels
import ./double_press { GuardedButton }
import ./ending { Ending }
import ./inspector { Inspector }
import ./maker
import ./play

pub view Panel() {
  <aside>
    <section class="intro" class.made={play.is_made}>
      <h3>
        match play.origin {
          :charted(number) => "Cave {number} of {levels.count}"
          :wild(_) => "A wild cave"
          :made(_) => "Your own cave"
          :shared(_) => "A shared cave"
        }
      </h3>
      <h2>{play.level.name}</h2>
      if play.origin is :made(_) {
        <GuardedButton class="small" aria-label="Back to the maker" on.click={maker.open()}>
          <Icon name={icons.pickaxe}/><span>"Back to the maker"</span>
        </GuardedButton>
      }
    </section>
    <p class="advice">{play.level.advice}</p>
    <Goals/>
    <Pillars/>
    // If the card goes while it has the focus, that falls to this element, which hands it on.
    <div class="outcome" tabindex="-1" on.focus={Window.focus("cave")}><Ending/></div>
    <p class="report" role="status">{play.report}</p>
    <Inspector/>
  </aside>
}

view Goals() {
  cave = play.scene.cave
  (ferns, roosts) = (cave.ferns(), cave.roosts())
  lit = ferns.count(spot => cave.tiles[spot].has_fallen)
  dark = roosts.count(spot => not cave.tiles[spot].has_fallen)

  <dl id="goals" class="goals">
    <div class="ferns">
      <dt>"Ferns lit"</dt>
      <dd><Icon name={icons.sprout}/>"{lit}/{ferns.size}"</dd>
    </div>
    <div class="roosts" class.lost={dark < roosts.size}>
      <dt>"Roosts dark"</dt>
      <dd><Icon name={icons.moon}/>"{dark}/{roosts.size}"</dd>
    </div>
    <div>
      <dt>"Strikes left"</dt>
      <dd><Icon name={icons.hammer}/>"{play.game.strikes_left}"</dd>
    </div>
  </dl>
}

view Pillars() {
  start = play.level.start.cave

  <section class="strikes">
    <h3>"Knock out"</h3>
    <div class="pillars">
      for spot in start.pillars() {
        letter = play.level.letter_of(spot)
        is_cracked = start.tiles[spot].ground == :cracked_pillar
        <button
          aria-label="Knock out {if is_cracked { "cracked " } else { "" }}pillar {letter}"
          class.cracked={is_cracked}
          class.gone={not play.scene.cave.tiles[spot].is_pillar()}
          disabled={not play.can_strike(spot)}
          on.click={play.strike(spot)}
          on.focus={aim.point_at(spot)}
          on.pointerenter={aim.point_at(spot)}
          on.pointerleave={aim.leave(event)}
        >
          {letter}
        </button>
      }
    </div>
  </section>
}
