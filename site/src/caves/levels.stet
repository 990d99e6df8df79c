// The caves that come with the game, in the order that they teach it.
import ./chart
import ../rules/game { Game }
import ../rules/grid { Spot }

// Only a charted cave has a number.
pub data Level { number: Number?, name: Text, advice: Text, start: Game }

// A pillar keeps the letter that it started with, as the others go.
pub fn Level.letter_of(self, pillar: Spot) -> Text { @start.cave.letter_of(pillar) }

data Entry { name: Str, strikes_allowed: Size, advice: Str, chart: Str }

const first_light: Str = embed "charts/first_light.txt"
const shared_load: Str = embed "charts/shared_load.txt"
const the_prop: Str = embed "charts/the_prop.txt"
const too_much_help: Str = embed "charts/too_much_help.txt"
const old_falls: Str = embed "charts/old_falls.txt"
const three_knocks: Str = embed "charts/three_knocks.txt"
const hairline: Str = embed "charts/hairline.txt"
const between_waves: Str = embed "charts/between_waves.txt"
const mind_the_gap: Str = embed "charts/mind_the_gap.txt"
const long_gallery: Str = embed "charts/long_gallery.txt"
const peles_loom: Str = embed "charts/peles_loom.txt"
const cathedral: Str = embed "charts/cathedral.txt"

const entries = [
  Entry {
    name: "First Light",
    strikes_allowed: 1,
    advice: "Ferns need daylight, and bats need the dark. Point at a pillar to see what would fall, then knock out the right one.",
    chart: first_light,
  },
  Entry {
    name: "A Shared Load",
    strikes_allowed: 2,
    advice: "Roof holds within two tiles of a wall or a pillar. Where two pillars reach the same tile, both have to go.",
    chart: shared_load,
  },
  Entry {
    name: "The Prop",
    strikes_allowed: 2,
    advice: "A slab that's three thick lands as a tall heap, which holds roof as a pillar does. But it has to be down first.",
    chart: the_prop,
  },
  Entry {
    name: "Too Much Help",
    strikes_allowed: 2,
    advice: "A heap doesn't care what it holds up. Make one too soon, and a fern may stay in the dark.",
    chart: too_much_help,
  },
  Entry {
    name: "Old Falls",
    strikes_allowed: 2,
    advice: "Some of the floor has old rubble on it. Add the slab above, and if that makes three, it's a tall heap.",
    chart: old_falls,
  },
  Entry {
    name: "Three Knocks",
    strikes_allowed: 3,
    advice: "Only one order works. Find the roosts that will need a heap, and work backward.",
    chart: three_knocks,
  },
  Entry {
    name: "Hairline",
    strikes_allowed: 1,
    advice: "A cracked pillar snaps when a slab lands within three tiles of it. Its roof then falls in the next wave.",
    chart: hairline,
  },
  Entry {
    name: "Between Waves",
    strikes_allowed: 2,
    advice: "A heap that lands in one wave is already holding roof when the next one comes.",
    chart: between_waves,
  },
  Entry {
    name: "Mind the Gap",
    strikes_allowed: 3,
    advice: "Support only travels through unbroken roof. It can't cross a skylight, but it may go round one.",
    chart: mind_the_gap,
  },
  Entry {
    name: "The Long Gallery",
    strikes_allowed: 3,
    advice: "Cracked pillars fall for free, whether you want them to or not.",
    chart: long_gallery,
  },
  Entry {
    name: "Pele's Loom",
    strikes_allowed: 4,
    advice: "Four strikes, and one order. A heap that helps in one place may hinder in another.",
    chart: peles_loom,
  },
  Entry {
    name: "The Cathedral",
    strikes_allowed: 4,
    advice: "The greatest hall of all. Take your time: the bats have been here for a thousand years.",
    chart: cathedral,
  },
]

pub const count = entries.size

pub type Number = Int where 1 <= it <= count

pub fn load(number: Number) -> Level {
  entry = entries[number - 1]
  start = Game(chart.read(entry.chart), entry.strikes_allowed) catch _ {
    panic("cave {number} is badly charted")
  }

  Level { number, name: entry.name, advice: entry.advice, start }
}
