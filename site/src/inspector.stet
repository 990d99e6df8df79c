// The part of the panel that describes a tile, and shows its path to a support from the side.
import ./aim
import ./play
import ./rules/cave { Tile, tall_heap }
import ./survey { Survey }
import ./wording

// The drawing's sizes. A slab's thickness and a heap's height are both in units of `rock`.
const tile_width = 80
const ceiling = 42
const rock = 12
const floor = ceiling + tall_heap * rock

pub view Inspector() {
  <section class="inspector" aria-live="polite">
    <h3>"Survey"</h3>
    if aim.findings is some(found) {
      <Profile survey={found}/>
      <p class="finding">{wording.finding(play.level.start.cave, play.game.cave, found)}</p>
      if found.forecast is some(change) {
        <p class="forecast">{wording.forecast(play.level, change)}</p>
      }
    } else {
      <p class="muted">
        "Point at any tile, or tap it, to trace the path to whatever holds it up."
      </p>
    }
  </section>
}

view Profile(survey: Survey) {
  spots = survey.path else [survey.spot]
  left = (3 - spots.size) * tile_width / 2

  <svg class="profile" viewBox="0 0 {3 * tile_width} {floor + 8}" aria-hidden="true">
    for i, spot in spots key i {
      <g transform="translate({left + i * tile_width} 0)">
        <Slice tile={play.game.cave.tiles[spot]}/>
      </g>
    }
    <rect class="ground" y={floor} width={3 * tile_width} height="8"/>
    if spots.size > 1 {
      end = left + (spots.size - 1) * tile_width + tile_width / 2
      <path class="load" d="M {left + tile_width / 2} {ceiling - 6} H {end} V {floor - 6}"/>
      <circle class="start" cx={left + tile_width / 2} cy={ceiling - 6} r="4"/>
    }
  </svg>
}

view Slice(tile: Tile) {
  if tile.ground == :wall {
    <rect class="wall" width={tile_width} height={floor}/>
  } else if tile.has_fallen {
    <rect class="daylight" width={tile_width} height={floor}/>
  } else {
    height = tile.thickness * rock
    <rect
      class="roof"
      class.heavy={tile.would_make_tall_heap()}
      x="1"
      y={ceiling - height}
      width={tile_width - 2}
      height={height}
      rx="2"
    />
  }
  if tile.rubble > 0 {
    top = floor - tile.rubble * rock
    <path
      class="rubble"
      d="M 0 {floor} L 12 {top + 8} L 22 {top} H 60 L 70 {top + 9} L 80 {floor} Z"
    />
  }
  if tile.is_pillar() {
    <path
      class="pillar"
      class.cracked={tile.ground == :cracked_pillar}
      d="M 16 {ceiling} q 22 18 0 36 h 48 q -22 -18 0 -36 Z"
    />
  }
  match tile.life {
    :nothing => {}
    :fern => <path
      class="sprig"
      d="M 40 {floor} v -26 m 0 26 q -3 -22 -19 -18 m 19 18 q 3 -22 19 -18"
    />
    :roost if tile.has_fallen => {}
    :roost => <path class="bat" d="M 40 {ceiling} l -8 9 l 3 17 l 5 -4 l 5 4 l 3 -17 Z"/>
  }
}
