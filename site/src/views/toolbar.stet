// The bar under the schematic while the yard is being edited.
import icons { Icon }
import /site/src/state/editor { Tool }

pub view Toolbar() {
  <div class="under-board">
    <div class="segmented" role="group" aria-label="Tool">
      for tool in Tool.all {
        <button aria-pressed={editor.tool == tool} on.click={editor.pick_up(tool)}>
          <ToolIcon tool={tool}/>{tool.label}
        </button>
      }
    </div>
    <p class="hint" role="status">
      if editor.anchor is none {
        {editor.tool.hint}
      } else {
        "Click where it ends, or the same spot to stop."
      }
    </p>
  </div>
}

view ToolIcon(tool: Tool) {
  <span class="wide-only">
    match tool {
      :select => <Icon name={icons.mouse_pointer_2}/>
      :track => <Icon name={icons.spline}/>
      :wagon => <Icon name={icons.container}/>
      :locomotive => <Icon name={icons.train_front}/>
    }
  </span>
}
