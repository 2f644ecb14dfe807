import icons { Icon }
import ../commands
import ../planner

pub view Toolbar() {
  live is_empty = planner.layout.moored().is_empty()

  <div class="row" style.gap="4px">
    <Tool
      label="Undo"
      icon={icons.undo_2}
      disabled={not planner.can_undo}
      on.click={commands.perform(:undo)}
    />
    <Tool
      label="Redo"
      icon={icons.redo_2}
      disabled={not planner.can_redo}
      on.click={commands.perform(:redo)}
    />
    <Tool
      label="Clear the chart"
      icon={icons.eraser}
      disabled={@is_empty}
      on.click={commands.perform(:clear)}
    />
  </div>
}

view Tool(label: Literal, icon: icons.Drawing, ...button) {
  <button class="ghost icon" aria-label={label} data-tip={label} ...><Icon name={icon}/></button>
}
