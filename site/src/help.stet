// The dialog that explains the game.
import icons { Icon }
import widgets/dialog

pub view Help(on.close, children: view()) {
  <dialog.Dialog class="help" aria-label="How to play" on.close={on.close()}>
    <header>
      <h2>"How to play"</h2>
      <button class="ghost icon" aria-label="Close" on.click={on.close()}>
        <Icon name={icons.x}/>
      </button>
    </header>
    <p>
      "You're looking down through the roof of a lava cave. Knock out pillars until the roof has "
      "fallen over every fern, and still stands over every roost of bats."
    </p>
    <ul class="rules">
      <Rule mark="A" class="pillar" title="Supports reach two tiles">
        "A tile holds while it's within two steps of a wall, a pillar or a tall heap, through "
        "unbroken roof. The darker tiles are held by the walls, and never fall."
      </Rule>
      <Rule mark="2" class="slab" title="Roof falls in waves">
        "All the unsupported tiles fall together, and each adds its thickness to the rubble below. "
        "Most slabs are 1 thick. Point at any tile to measure it."
      </Rule>
      <Rule mark="3" class="heap" title="Three high is a tall heap">
        "Rust-colored slabs land as tall heaps, and “2+1” is a slab over old rubble. A heap can't "
        "save the tiles that fall with it, so order matters."
      </Rule>
      <Rule mark="C" class="cracked" title="Cracked pillars snap">
        "One gives way when a slab lands within three tiles of it, which can start another wave."
      </Rule>
    </ul>
    <p class="muted">
      "On a touch screen, tap a pillar to see its first wave, and tap again to strike. On a "
      "keyboard, Tab to the cave, move with the arrows, and strike with Enter."
    </p>
    <h3>"Making a cave"</h3>
    <p>
      "Choose “Make a cave” in Caves to open your draft. Pick a brush, and click or drag to paint, "
      "or move with the arrows and paint with Enter. “Just look” traces a tile's support without "
      "painting. Nothing falls while you paint, and Undo takes back a stroke, a Copy or a Clear."
    </p>
    <p>
      "Roof with no support is marked in red. “Let them fall” brings it down at once, with all that "
      "would follow in play, so it can light a fern or wake a roost. One Undo puts it all back."
    </p>
    <p>
      "A cave can have ten pillars and four strikes. It has to stand by itself, and have a fern, a "
      "roost and an answer. Then you can play it, or copy a link that holds all of it for a friend."
    </p>
    children()
  </dialog.Dialog>
}

view Rule(mark: Str, title: Str, children: view(), ...li) {
  <li ...>
    <span class="mark" aria-hidden="true">{mark}</span>
    <p><strong>{title}</strong> children()</p>
  </li>
}
