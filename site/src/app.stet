import icons { Icon }
import router
import widgets/shortcuts { Command }
import widgets/toasts
import ./atlas { Atlas }
import ./attempt { Attempt }
import ./bench { Bench }
import ./board { Board }
import ./double_press
import ./easel { Easel }
import ./editor
import ./help { Help }
import ./hint
import ./link
import ./maker
import ./panel { Panel }
import ./play
import ./progress
import ./sound

// Only a strike that the player has just made can finish a cave, so coming back never does.
claim before progress.finish(_) { Attempt.strike returned _ }

type Tool = undo | restart | hint | caves | sound | help

const all_commands: List<Command<Tool>> = [
  Command { id: Tool.undo, label: "Undo", keys: "z" },
  Command { id: Tool.restart, label: "Restart", keys: "r" },
  Command { id: Tool.hint, label: "Hint", keys: "h" },
  Command { id: Tool.caves, label: "Caves", keys: "c" },
  Command { id: Tool.sound, label: "Sound on or off", keys: "m" },
  Command { id: Tool.help, label: "Help", keys: "?" },
]

// In the maker, Undo is the draft's, and no key reaches the attempt.
live commands = all_commands.filter(it => not (maker.is_open and it.id is :restart | :hint))

var listener = shortcuts.Listener()
var is_choosing = false
var is_helping = false

task open_link {
  restart on router.fragment()

  play.enter(link.take_from_address() else return)
  maker.close()
  @is_choosing = false
  @is_helping = false
}

fn run(tool: Tool) {
  match tool {
    :undo => if maker.is_open { editor.apply(:undo) } else { play.undo_strike() }
    :restart => play.restart()
    :hint => hint.ask()
    :caves => @is_choosing = true
    :sound => sound.toggle()
    :help => @is_helping = true
  }
}

view Page() {
  <double_press.Guard
    class="app dark"
    class.making={maker.is_open}
    on.keydown={if @listener.press(event, @commands) is some(tool) { run(tool) }}
  >
    <header>
      <h1>"Skylights " <span>"in the Lava Tube"</span></h1>
      <ToolButton
        label="Undo"
        icon={icons.undo_2}
        disabled={not if maker.is_open { editor.can_undo } else { play.can_undo }}
        on.click={run(:undo)}
      />
      if maker.is_open {
        <ToolButton label="Back to the game" icon={icons.arrow_left} on.click={maker.close()}/>
      } else {
        <ToolButton
          label="Restart"
          icon={icons.rotate_ccw}
          disabled={not play.can_undo}
          on.click={run(:restart)}
        />
        <ToolButton
          label="Hint"
          icon={icons.lightbulb}
          disabled={not hint.is_offered}
          on.click={run(:hint)}
        />
      }
      <ToolButton label="Caves" icon={icons.map} on.click={run(:caves)}/>
      <ToolButton
        label={if sound.is_on { "Mute" } else { "Unmute" }}
        icon={if sound.is_on { icons.volume_2 } else { icons.volume_x }}
        on.click={run(:sound)}
      />
      <ToolButton label="Help" icon={icons.circle_question_mark} on.click={run(:help)}/>
    </header>
    if maker.is_open {
      <main class="stage"><Easel/></main>
      <Bench/>
    } else {
      <Stage/>
      <Panel/>
    }
    if @is_choosing { <Atlas on.close={@is_choosing = false}/> }
    if @is_helping {
      <Help on.close={@is_helping = false}><shortcuts.Sheet commands={@commands}/></Help>
    }
    <toasts.ToastList/>
  </double_press.Guard>
}

view Stage() {
  <main class="stage">
    <Board/>
    <p class="hint" role="status">{hint.text}</p>
    if play.is_exploring {
      <p class="wave">"Exploring…"</p>
    } else if play.is_collapsing and play.scene.wave > 0 {
      <p class="wave" key={play.scene.wave}>"Wave {play.scene.wave}"</p>
    }
  </main>
}

// A button whose label gives way to its icon on a narrow screen.
view ToolButton(label: Str, icon: icons.Drawing, ...button) {
  <button class="ghost" aria-label={label} ...><Icon name={icon}/><span>{label}</span></button>
}
