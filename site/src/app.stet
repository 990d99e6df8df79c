import icons { Icon }
import ./atlas { Atlas }
import ./board { Board }
import ./ending { Ending }
import ./hint
import ./panel { Panel }
import ./play

view Page() {
  var is_choosing = false

  <div class="app dark">
    <header>
      <h1>"Skylights " <span>"in the Lava Tube"</span></h1>
      <Tool
        label="Undo"
        icon={icons.undo_2}
        disabled={not play.can_undo}
        on.click={play.undo_strike()}
      />
      <Tool
        label="Restart"
        icon={icons.rotate_ccw}
        disabled={not play.can_undo}
        on.click={play.restart()}
      />
      <Tool label="Hint" icon={icons.lightbulb} disabled={not hint.is_offered} on.click={hint.ask()}/>
      <Tool label="Caves" icon={icons.map} on.click={@is_choosing = true}/>
    </header>
    <main class="stage">
      <Board/>
      if play.is_collapsing and play.scene.wave > 0 {
        <p class="wave" key={play.scene.wave}>"Wave {play.scene.wave}"</p>
      }
      <Ending/>
    </main>
    <Panel/>
    if @is_choosing { <Atlas on.close={@is_choosing = false}/> }
  </div>
}

// A button whose label gives way to its icon on a narrow screen.
view Tool(label: Str, icon: icons.Drawing, ...button) {
  <button class="ghost" aria-label={label} ...><Icon name={icon}/><span>{label}</span></button>
}
