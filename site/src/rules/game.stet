// A cave as it stands between strikes, and how many are left. Play can change a cave only through a
// Game. Which cave it is, and which strikes led here, are an Attempt's business.
import ./cave { Cave, Tile, span }
import ./collapse { is_later, is_wave, keeps_wall_roof }
import ./grid { Spot }
import ./support { is_path, is_stable }

pub type Outcome = playing | won | bats_woken | out_of_strikes
pub type Refusal = cave_at_the_edge | unstable_cave | not_a_pillar | game_over

pub type Game {
  start: Frozen<Cave>,
  pub readonly cave: Cave,
  pub readonly strikes_allowed: Size,
  pub readonly strikes_left: Size,
}
  // Between strikes, no tile hangs in the air, and no rock has been lost or made.
  claim is_stable(@cave)
  claim is_later(@start.value, @cave)
  claim @strikes_left <= @strikes_allowed
  claim @cave.keeps_off_the_edge()
  claim keeps_wall_roof(@start.value, @cave)

pub fn Game.new(take cave: Cave, strikes_allowed: Size) -> Game {
  claim succeeds == (old cave.keeps_off_the_edge() and is_stable(old cave))
  claim if succeeds { identical(result.start.value, old cave) }
  claim if succeeds { identical(result.cave, old cave) }
  claim if succeeds {
    result.strikes_allowed == strikes_allowed and result.strikes_left == strikes_allowed
  }

  if not cave.keeps_off_the_edge() { fail Refusal.cave_at_the_edge }
  if not is_stable(cave) { fail Refusal.unstable_cave }
  Game { start: Frozen.of(cave), cave, strikes_allowed, strikes_left: strikes_allowed }
}

fn is_dark_fern(tile: Tile) -> Bool { tile.life == :fern and not tile.has_fallen }

fn is_lit_roost(tile: Tile) -> Bool { tile.life == :roost and tile.has_fallen }

pub fn Game.outcome(self) -> Outcome {
  spec are_ferns_lit = every tile in @cave.tiles {
    if tile.life == :fern { tile.has_fallen }
  }

  spec are_bats_asleep = every tile in @cave.tiles {
    if tile.life == :roost { not tile.has_fallen }
  }

  claim (result == :won) == (are_ferns_lit and are_bats_asleep)
  claim (result == :bats_woken) == not are_bats_asleep
  claim (result == :out_of_strikes)
    == (are_bats_asleep and not are_ferns_lit and @strikes_left == 0)

  if @cave.tiles.any(is_lit_roost) { return :bats_woken }
  if not @cave.tiles.any(is_dark_fern) { return :won }
  if @strikes_left == 0 { :out_of_strikes } else { :playing }
}

// Knocks a pillar out. Returns the cave without it, and then the cave after each wave.
pub fn Game.strike(edit self, pillar: Spot) -> List<Cave> {
  claim succeeds == (old @outcome() == :playing and old @cave.tiles[pillar].is_pillar())
  claim if fails { identical(self, old self) } else { @strikes_left == old @strikes_left - 1 }
  claim identical(@start, old @start) and @strikes_allowed == old @strikes_allowed
  claim keeps_wall_roof(old @cave, @cave)
  claim if succeeds { is_strike(old @cave, pillar, result, @cave) }

  if @outcome() != :playing { fail Refusal.game_over }
  if not @cave.tiles[pillar].is_pillar() { fail Refusal.not_a_pillar }
  var struck = @cave
  struck.tiles[pillar].ground = :floor
  stages = collapse.stages(struck)
  @cave = stages[stages.size - 1]
  @strikes_left -= 1
  stages
}

// The stages of a strike begin with just that pillar gone, and go by waves to the cave after it. No
// wave is empty.
pub spec fn is_strike(before: Cave, pillar: Spot, stages: [Cave], after: Cave) -> Bool {
  stages.size >= 1
    and lacks_only(before, stages[0], pillar)
    and (every i in 1..stages.size {
      is_wave(stages[i - 1], stages[i]) and not is_stable(stages[i - 1])
    })
    and identical(after, stages[stages.size - 1])
}

pub spec fn lacks_only(before: Cave, after: Cave, pillar: Spot) -> Bool {
  every spot: Spot {
    tile = before.tiles[spot]
    after.tiles[spot] == if spot == pillar { Tile { ..tile, ground: :floor } } else { tile }
  }
}

// Every standing tile has a real path to show, which is a shortest one, and a wall or a hole has
// none.
pub fn Game.inspect(self, spot: Spot) -> List<Spot>? {
  claim (result is none) == not @cave.tiles[spot].has_roof()
  claim if result is some(path) { is_path(@cave, spot, path) and path.size <= span + 1 }
  claim if result is some(path) {
    every i in 1..path.size { grid.distance(path[i - 1], path[i]) == 1 }
  }

  claim if result is some(path) { not support.has_path_within(@cave, spot, path.size - 2) }

  if not @cave.tiles[spot].has_roof() { return none }
  support.path_to_support(@cave, spot)
}

// In a game, a step from any roof leads to just the tiles that touch it. So a path never jumps
// across the grid, and no way to a support is overlooked.
pub proof fn roof_steps_lead_next_door(game: Game, from: Spot, to: Spot) {
  require game.cave.tiles[from].has_roof()
  claim grid.steps.has(to - from) == (grid.distance(from, to) == 1)
}
