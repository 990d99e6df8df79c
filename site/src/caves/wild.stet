// Makes new puzzles. It picks one way for a random cave's roof to fall, and then places ferns and
// roosts so that no other way wins. The solver has the last word on whether that worked.
import random { Rng }
import ../rules/cave { Cave }
import ../rules/collapse
import ../rules/game { Game }
import ../rules/grid { Spot }
import ../rules/solver { can_be_won, is_answer }
import ./carve
import ./levels { Level }

const strikes_allowed = 3
const most_pillars = 8
const most_life = 7

pub const seed_count = 1_000_000_000

pub type Seed = Int where 0 <= it < seed_count

const moods = ["Whispering", "Ashen", "Dripping", "Crooked", "Drowsy", "Glassy", "Ropy", "Lost"]
const places = ["Gallery", "Vault", "Grotto", "Throat", "Hollow", "Cellar", "Nave", "Burrow"]

// Where the roof is open after some strikes, by spot.
data Roof { strikes_made: Int, is_open: List<Bool> }

// A wild cave has ferns and bats, and can be won. Every answer takes three strikes, and fails if
// they're made backward.
pub spec fn is_as_promised(start: Game) -> Bool {
  start.cave.ferns().size >= 2
    and start.cave.roosts().size >= 1
    and can_be_won(start)
    and every line: [Spot] {
      if is_answer(start, line) { line.size == 3 and not is_answer(start, line.reversed()) }
    }
}

// Many seeds give no good puzzle, so the caller tries another.
pub fn generate(seed: Int) -> Level? {
  claim if result is some(level) {
    is_as_promised(level.start) and level.start.strikes_left == 3 and level.number is none
  }

  var rng = random.new(seed)
  bare = carve.carve(edit rng)
  if not (strikes_allowed < bare.pillars().size <= most_pillars) { return none }
  roofs = roofs_after(bare, 1)
  for goal in rng.sample(roofs.filter(it => it.strikes_made == strikes_allowed), 8) {
    start = Game(populate(bare, goal, roofs, edit rng), strikes_allowed) catch _ {
      panic("a carved cave stands by itself, and keeps off the edge")
    }

    if is_good_puzzle(start) {
      name = "The {moods[rng.below(moods.size)]} {places[rng.below(places.size)]}"
      advice =
        "Nobody has charted this one. It can be done in three strikes, and their order matters."
      return Level { number: none, name, advice, start }
    }
  }

  none
}

fn roofs_after(cave: Cave, strike: Int) -> List<Roof> {
  var roofs = List<Roof>()
  for pillar in cave.pillars() {
    var struck = cave
    struck.tiles[pillar].ground = :floor
    stages = collapse.stages(struck)
    settled = stages[stages.size - 1]
    roofs.push(Roof { strikes_made: strike, is_open: settled.tiles.map(tile => tile.has_fallen) })
    if strike < strikes_allowed { roofs.append(roofs_after(settled, strike + 1)) }
  }

  roofs
}

// Each fern or roost goes where it rules out the most rival roofs that are left.
fn populate(take cave: Cave, goal: Roof, roofs: [Roof], edit rng: Rng) -> Cave {
  var rivals = roofs.filter(it => it.is_open != goal.is_open)
  var sites = cave.spots_where(it => it.ground == :floor and it.thickness == 1 and it.rubble == 0)
  sites.retain(spot => roofs.any(it => it.is_open[spot]))
  rng.shuffle(edit sites)
  for _ in 0..most_life {
    if rivals.is_empty() and cave.ferns().size >= 3 { break }
    if rivals.is_empty() { sites.retain(spot => goal.is_open[spot]) }
    site: Spot =
      sites.max_by(spot => rivals.count(it => it.is_open[spot] != goal.is_open[spot])) else break
    cave.tiles[site].life = if goal.is_open[site] { :fern } else { :roost }
    rivals.retain(it => it.is_open[site] == goal.is_open[site])
    sites.retain(spot => grid.distance(spot, site) > 1)
  }

  cave
}

fn is_good_puzzle(start: Game) -> Bool {
  claim result == is_as_promised(start)

  if start.cave.ferns().size < 2 or start.cave.roosts().is_empty() { return false }
  answers = solver.answers(start)
  not answers.is_empty()
    and answers.all(it => it.size == strikes_allowed and not answers.has(it.reversed()))
}
