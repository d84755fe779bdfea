// The row of tools, the Undo button, and their keys.
import icons { Icon }
import widgets/shortcuts { Command, Keys }
import ../play/hand { Tool }
import ../world { Input }
import ./session

table Button | label: Str | keys: Keys | icon: icons.Drawing | input: Input {
  new_bale   | "New bale" | "n"        | icons.rotate_ccw    | :want_bale
  heap       | "Heap"     | "1"        | icons.wheat         | :choose(:heap)
  tie        | "Tie"      | "2"        | icons.lasso         | :choose(:tie)
  untie      | "Untie"    | "3"        | icons.scissors      | :choose(:untie)
  dance      | "Dance"    | "4"        | icons.footprints    | :choose(:dance)
  watch      | "Watch"    | "5"        | icons.eye           | :choose(:watch)
}

const undo: Command<Input> = Command { id: :undo, label: "Undo", keys: "z" }

pub const commands: List<Command<Input>> = Button.all.map(button => Command {
  id: button.input,
  label: button.label,
  keys: button.keys,
}) + [undo]

pub view Toolbar(tool: Tool) {
  <div class="toolbar" role="group" aria-label="Tools">
    for button in Button.all {
      <button
        class="ghost"
        aria-pressed={if button.input is :choose(own) { some(own == tool) } else { none }}
        data-tip={button.label}
        data-tip-keys={button.keys}
        on.click={session.send(button.input)}
      >
        <Icon name={button.icon}/>
        {button.label}
      </button>
    }
  </div>
}

// It has a panel of its own, which keeps a touch from reaching the canvas while it's disabled.
pub view UndoButton(can_undo: Bool) {
  <div class="undo">
    <button
      class="ghost"
      disabled={not can_undo}
      data-tip={undo.label}
      data-tip-keys={undo.keys}
      on.click={session.send(undo.id)}
    >
      <Icon name={icons.undo_2}/>
      {undo.label}
    </button>
  </div>
}
