import icons { Icon }
import ../rules/tile { Tile }
import ../state/game
import ../state/hand { Tool }
import ./tile_icon { TileIcon }

pub view Toolbox() {
  <div class="toolbox" role="group" aria-label="Tools">
    for tile in Tile.all {
      <ToolButton tool={:place(tile)} label={tile.label}><TileIcon tile={tile}/></ToolButton>
    }
    if game.phase == :founding {
      <ToolButton tool={:clear} label="Clear"><Icon name={icons.shovel}/></ToolButton>
    } else {
      <ToolButton tool={:trace} label="Trace"><Icon name={icons.spool}/></ToolButton>
    }
  </div>
}

view ToolButton(tool: Tool, label: Str, children: view()) {
  <button class="plain tool" aria-pressed={hand.tool == tool} on.click={hand.pick_up(tool)}>
    <span class="picture">children()</span>
    {label}
  </button>
}
