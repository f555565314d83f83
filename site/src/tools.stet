// The panel that's shown while the player is tying.
import browser
import icons { Icon }
import ./bench
import ./borrowing { SwapButton }
import ./hand { Tool }
import ./mark_list { MarkList }
import ./rules/plan { chills_allowed }

pub view Tools() {
  <div class="tools" role="group" aria-label="Tool">
    <ToolButton
      tool={:thread}
      label="Tie"
      left={bench.plan.ties_left()}
      allowed={bench.plan.animal.ties_allowed}
    >
      <Icon name={icons.spool}/>
    </ToolButton>
    <ToolButton tool={:ice} label="Cool" left={bench.plan.chills_left()} allowed={chills_allowed}>
      <Icon name={icons.snowflake}/>
    </ToolButton>
  </div>

  // A step changes what's in the list, so this is above it, where it stays under the pointer.
  <Edits/>
  <div class="threads"><MarkList/><SwapButton/></div>
}

view Edits() {
  // A page that gets shorter scrolls back, which would move these buttons too. So after a step it's
  // propped open to this height, until the player scrolls away from the empty room.
  var prop = 0.0

  fn prop_open() { @prop = F64(document.element("html").scroll_height) }

  fn lower_prop() {
    @prop = min(@prop, window.scroll_y + F64(window.inner_height))
  }

  <div class="edits">
    <button
      class="ghost small"
      disabled={not bench.history.can_undo()}
      on.click={
        prop_open()
        bench.take_back()
      }
    >
      <Icon name={icons.undo_2}/>"Undo"
    </button>
    <button
      class="ghost small"
      disabled={not bench.history.can_redo()}
      on.click={
        prop_open()
        bench.redo()
      }
    >
      <Icon name={icons.redo_2}/>"Redo"
    </button>
    <button class="ghost small" disabled={bench.plan.is_bare()} on.click={bench.start_over()}>
      <Icon name={icons.eraser}/>"Start over"
    </button>
  </div>
  <div class="prop" style.height="{@prop}px" on.mount={window.on_scroll(_ => lower_prop())}></div>
}

view ToolButton(tool: Tool, label: Str, left: Int, allowed: Int, children: view()) {
  <button class="plain {tool.name}" aria-pressed={hand.tool == tool} on.click={hand.pick_up(tool)}>
    children()
    <strong>{label}</strong>
    <small>"{left} of {allowed} left"</small>
  </button>
}
