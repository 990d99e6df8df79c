// The colors that the canvas shares with the rest of the page. They're read from the top of
// style.css as the site is built, so each is written once.

const style_sheet: Str = embed "../../style.css"

pub const bedrock = named("bedrock")
pub const deep_rock = named("deep-rock")
pub const rock = named("rock")
pub const rock_marking = named("rock-marking")
pub const heap = named("heap")
pub const pillar = named("pillar")
pub const pillar_side = named("pillar-side")
pub const cracked_pillar = named("cracked-pillar")
pub const cracked_pillar_side = named("cracked-pillar-side")
pub const crack = named("crack")
pub const lettering = named("lettering")
pub const roost = named("roost")
pub const path = named("path")
pub const about_to_fall = named("about-to-fall")
pub const peril = named("peril")

fn named(name: Str) -> Text {
  rest = style_sheet.cut_text("--{name}: ").1 else panic("style.css has no --{name}")
  rest.cut(';').0
}

// Turns "#ffc85a" into "255 200 90", for a color that's to be see-through.
pub fn channels(color: Str) -> Text {
  [1, 3, 5].map(at => "{color[at..at + 2].parse_digits(16) else panic("not a color")}").join(" ")
}

expect channels("#ffc85a") == "255 200 90"
