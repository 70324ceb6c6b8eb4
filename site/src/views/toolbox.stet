import icons { Icon }
import ../rules/tile { Tile }
import ../state/hand { Tool }
import ./tile_icon { TileIcon }

pub view Toolbox() {
  <div class="toolbox" role="group" aria-label="Tools">
    for tile in Tile.all {
      <ToolButton tool={:place(tile)} label={tile.label}><TileIcon tile={tile}/></ToolButton>
    }
    <ToolButton tool={:clear} label="Clear"><Icon name={icons.shovel}/></ToolButton>
  </div>
}

view ToolButton(tool: Tool, label: Str, children: view()) {
  <button class="plain tool" aria-pressed={hand.tool == tool} on.click={hand.pick_up(tool)}>
    <span class="picture">children()</span>
    {label}
  </button>
}
