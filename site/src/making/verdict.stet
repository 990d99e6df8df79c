// What the maker says of a draft.
import ../rules/cave { Cave }
import ../rules/collapse { is_unsupported }
import ../rules/game { Game }
import ../rules/grid { Spot }
import ../rules/solver { can_be_won, is_answer }
import ../rules/support { is_stable }
import ./draft { Draft }

pub type Verdict =
  | unsupported(List<Spot>)
  | lifeless
  | all_lit
  | unwinnable
  | winnable(count: Int, shortest: List<Spot>)

// A draft's game, if it stands by itself and has a roost, and a fern that's still to be lit.
pub fn start_of(draft: Draft) -> Game? {
  claim (result is not none)
    == (is_stable(draft.cave) and has_life(draft.cave) and has_dark_fern(draft.cave))
  claim if result is some(start) {
    identical(start.cave, draft.cave)
      and start.strikes_allowed == draft.strikes_allowed
      and start.strikes_left == draft.strikes_allowed
  }

  if not has_life(draft.cave) or not has_dark_fern(draft.cave) { return none }
  Game(draft.cave, draft.strikes_allowed) catch _ { return none }
}

pub fn has_life(cave: Cave) -> Bool {
  claim result
    == ((any spot: Spot { cave.tiles[spot].life == :fern })
      and any spot: Spot { cave.tiles[spot].life == :roost })

  cave.tiles.any(tile => tile.life == :fern) and cave.tiles.any(tile => tile.life == :roost)
}

// A fall can light every fern, and that cave would be over before its first strike.
fn has_dark_fern(cave: Cave) -> Bool {
  claim result == any spot: Spot {
    cave.tiles[spot].life == :fern and not cave.tiles[spot].has_fallen
  }

  cave.tiles.any(tile => tile.life == :fern and not tile.has_fallen)
}

// The verdict is the first of its cases that applies.
pub spec fn is_true_of(verdict: Verdict, draft: Draft) -> Bool {
  match verdict {
    :unsupported(spots) => not spots.is_empty()
      and cave.is_in_order(spots)
      and every spot: Spot { spots.has(spot) == is_unsupported(draft.cave, spot) }
    :lifeless => is_stable(draft.cave) and not has_life(draft.cave)
    :all_lit => is_stable(draft.cave) and has_life(draft.cave) and not has_dark_fern(draft.cave)
    :unwinnable => start_of(draft) is some(start) and not can_be_won(start)
    :winnable(count, shortest) => start_of(draft) is some(start)
      and has_answers(start, count)
      and is_first_answer(start, shortest)
  }
}

spec fn has_answers(start: Game, count: Int) -> Bool {
  any lines: [List<Spot>] {
    lines.size == count
      and solver.has_no_repeats(lines)
      and every line: List<Spot> { lines.has(line) == is_answer(start, line) }
  }
}

// Pillars are lettered in the order of their spots, so the lesser list is alphabetically first.
spec fn is_first_answer(start: Game, first: List<Spot>) -> Bool {
  is_answer(start, first) and every line: List<Spot> {
    if is_answer(start, line) {
      first.size < line.size or (first.size == line.size and first <= line)
    }
  }
}

// The verdict, unless that takes a search.
fn at_a_glance(draft: Draft) -> Verdict? {
  loose = collapse.loose_spots(draft.cave)
  if not loose.is_empty() { return :unsupported(loose) }
  if not has_life(draft.cave) { return :lifeless }
  if has_dark_fern(draft.cave) { none } else { :all_lit }
}

// A search's verdict stays with the draft that it's for, since that may have changed meanwhile.
pub type Search { draft: Draft, verdict: Verdict }
  claim is_true_of(@verdict, @draft)

pub fn search(draft: Draft) -> Search {
  claim identical(result.draft, draft)

  if at_a_glance(draft) is some(verdict) { return Search { draft, verdict } }
  answers = solver.answers(start_of(draft) else panic("a glance found no fault"))
  shortest = answers.min_by(it => (it.size, it)) else return Search { draft, verdict: :unwinnable }
  Search { draft, verdict: :winnable(answers.size, shortest) }
}

// The verdict to show, or none until there's been a search of this cave with these strikes.
pub fn known(draft: Draft, latest: Search?) -> Verdict? {
  claim if result is some(verdict) { is_true_of(verdict, draft) }
  claim if latest is some(done) and identical(done.draft, draft) { result is not none }

  if latest is some(done)
      and done.draft.cave == draft.cave
      and done.draft.strikes_allowed == draft.strikes_allowed {
    return done.verdict
  }

  at_a_glance(draft)
}

pub fn Verdict.sentence(self) -> Text {
  match self {
    :unsupported(spots) => "{spots.size.with_noun("tile has", "tiles have")} no support."
    :lifeless => "It needs a fern and a roost."
    :all_lit => "Every fern is already lit."
    :unwinnable => "It can't be won."
    :winnable(count, _) => "{count.with_noun("answer", "answers")}."
  }
}
