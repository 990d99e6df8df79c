// The dialog in which to choose a cave.
import icons { Icon }
import widgets/dialog
import ./attempt { Attempt }
import ./caves/levels
import ./double_press { GuardedButton }
import ./layout
import ./maker
import ./play
import ./progress
import ./rules/cave { Cave }
import ./rules/grid { Spot }

pub view Atlas(on.close) {
  fn go_and_play() {
    maker.close()
    on.close()
  }

  <dialog.Dialog class="atlas" aria-label="Caves" on.close={on.close()}>
    <header>
      <h2>"Caves"</h2>
      <button class="ghost icon" aria-label="Close" on.click={on.close()}>
        <Icon name={icons.x}/>
      </button>
    </header>
    <div class="caves">
      for number in 1..=levels.count {
        level = levels.load(number)
        is_finished = progress.is_finished(number)
        <button
          class="plain"
          class.finished={is_finished}
          aria-label="{level.name}{if is_finished { ", finished" } else { "" }}"
          aria-current={if play.level.number == number { "true" } else { "false" }}
          on.click={
            play.enter(Attempt.charted(number))
            go_and_play()
          }
        >
          <Sketch cave={level.start.cave}/>
          <strong>"{number}. {level.name}"</strong>
          <small>
            {level.start.strikes_allowed.with_noun("strike", "strikes")}
            if is_finished { " · finished" }
          </small>
        </button>
      }
    </div>
    <footer>
      <p class="muted">
        "There's no end to the wild caves, and each is checked to have an answer."
      </p>
      if progress.latest_wild is some(fresh) {
        <button
          class="wild"
          title="The latest wild cave"
          aria-current={if play.level == fresh.level { "true" } else { "false" }}
          on.click={
            play.enter(fresh)
            go_and_play()
          }
        >
          {fresh.level.name}
        </button>
      }
      <button
        on.click={
          play.explore()
          go_and_play()
        }
      >
        <Icon name={icons.compass}/>"Find a wild cave"
      </button>
      <GuardedButton
        on.click={
          maker.open()
          on.close()
        }
      >
        <Icon name={icons.pickaxe}/>"Make a cave"
      </GuardedButton>
    </footer>
  </dialog.Dialog>
}

view Sketch(cave: Cave) {
  <svg viewBox="0 0 160 100" aria-hidden="true">
    <path class="tube" d={dots(cave, cave.spots_where(tile => tile.ground != :wall))}/>
    <path class="fern" d={dots(cave, cave.ferns())}/>
    <path class="roost" d={dots(cave, cave.roosts())}/>
    <path class="pillar" d={dots(cave, cave.pillars())}/>
  </svg>
}

// A path of lines with no length, which round caps turn into dots.
fn dots(cave: Cave, spots: [Spot]) -> Text {
  fitted = layout.fit(cave, 160.0, 100.0)
  points = spots.map(spot => fitted.pixel_of(spot))
  points.map(point => "M{point.x.to_fixed(1)} {point.y.to_fixed(1)}h0").join("")
}
