// The panel that's shown while the player is tying.
import icons { Icon }
import ./bench
import ./borrowing { SwapButton }
import ./hand { Tool }
import ./mark_list { MarkList }
import ./rules/plan { chills_allowed }

pub view Tools() {
  <div class="tools" role="group" aria-label="Tool">
    <ToolButton
      tool={:thread}
      label="Tie"
      left={bench.plan.ties_left()}
      allowed={bench.plan.animal.ties_allowed}
    >
      <Icon name={icons.spool}/>
    </ToolButton>
    <ToolButton tool={:ice} label="Cool" left={bench.plan.chills_left()} allowed={chills_allowed}>
      <Icon name={icons.snowflake}/>
    </ToolButton>
  </div>
  <MarkList/>

  // This comes and goes, so if it were below Undo, it would move that from under the pointer.
  <SwapButton/>
  <div class="edits">
    <button
      class="ghost small"
      disabled={not bench.history.can_undo()}
      on.click={bench.take_back()}
    >
      <Icon name={icons.undo_2}/>"Undo"
    </button>
    <button class="ghost small" disabled={not bench.history.can_redo()} on.click={bench.redo()}>
      <Icon name={icons.redo_2}/>"Redo"
    </button>
    <button
      class="ghost small"
      disabled={bench.plan.marks.is_empty()}
      on.click={bench.start_over()}
    >
      <Icon name={icons.eraser}/>"Start over"
    </button>
  </div>
}

view ToolButton(tool: Tool, label: Str, left: Int, allowed: Int, children: view()) {
  <button class="plain {tool.name}" aria-pressed={hand.tool == tool} on.click={hand.pick_up(tool)}>
    children()
    <strong>{label}</strong>
    <small>"{left} of {allowed} left"</small>
  </button>
}
