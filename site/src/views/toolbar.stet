import icons { Icon }
import ../commands
import ../planner
import ./boat_list { BoatList }
import ./help { Help }
import ./reader { Reader }

pub view Toolbar() {
  var shows_positions = false
  var shows_reader = false
  var shows_help = false
  live is_empty = planner.layout.moored().is_empty()

  <div class="row" style.gap="4px">
    <Tool
      label="Undo"
      icon={icons.undo_2}
      disabled={not planner.can_undo}
      on.click={commands.perform(:undo)}
    />
    <Tool
      label="Redo"
      icon={icons.redo_2}
      disabled={not planner.can_redo}
      on.click={commands.perform(:redo)}
    />
    <Tool
      label="Clear the chart"
      icon={icons.eraser}
      disabled={@is_empty}
      on.click={commands.perform(:clear)}
    />
    <Tool label="How it works" icon={icons.info} on.click={@shows_help = true}/>
    <div class="row" style.gap="4px">
      <button on.click={@shows_reader = true}>"Read positions"</button>
      <button class="primary" on.click={@shows_positions = true}>
        <Icon name={icons.ship}/>"Positions"
      </button>
    </div>
  </div>
  if @shows_help { <Help on.close={@shows_help = false}/> }
  if @shows_reader { <Reader on.close={@shows_reader = false}/> }
  if @shows_positions { <BoatList on.close={@shows_positions = false}/> }
}

view Tool(label: Literal, icon: icons.Drawing, ...button) {
  <button class="ghost icon" aria-label={label} data-tip={label} ...><Icon name={icon}/></button>
}
