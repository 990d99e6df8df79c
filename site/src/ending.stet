// The card that appears when an attempt is over.
import ./attempt { Attempt }
import ./caves/levels
import ./play

pub view Ending() {
  match play.outcome {
    :playing => {}
    :won => {
      <Card title="Daylight!" detail="Every fern is lit, and the bats slept through it." is_win>
        <button on.click={play.restart()}>"Play it again"</button>
        if play.level.number is some(number) and levels.Number.of(number + 1) is some(next) {
          <button class="primary" autofocus on.click={play.enter(Attempt.charted(next))}>
            "Next cave"
          </button>
        } else {
          <button class="primary" autofocus on.click={play.explore()}>"Find a wild cave"</button>
        }
      </Card>
    }
    :bats_woken => {
      <Card title="The bats are awake" detail="The roof came down over a roost."><Retry/></Card>
    }
    :out_of_strikes => {
      <Card title="No strikes left" detail="Not every fern has its skylight."><Retry/></Card>
    }
  }
}

// On a phone, the player may have scrolled past the goals to reach a lettered button. A reload
// puts that scrolling back just after the card has come, so this waits for the frame.
fn bring_into_sight() {
  _ = await Window.next_frame()
  Window.scroll_into_view("goals")
  Window.scroll_into_view("ending")
}

view Card(title: Str, detail: Str, is_win: Bool = false, children: view()) {
  <div id="ending" class="ending" class.won={is_win} on.mount={await bring_into_sight()}>
    <hgroup role="alert"><h2>{title}</h2><p>{detail}</p></hgroup>
    <div class="row">children()</div>
  </div>
}

view Retry() {
  <button on.click={play.restart()}>"Start over"</button>
  <button class="primary" autofocus on.click={play.undo_strike()}>"Take it back"</button>
}
