// The buttons that act on the whole plan.
import icons { Icon }
import ./campaign

pub view Toolbar() {
  <div class="row toolbar">
    <button
      class="icon ghost"
      aria-label="Undo"
      data-tip="Undo"
      disabled={not campaign.can_undo}
      on.click={campaign.undo_change()}
    >
      <Icon name={icons.undo_2}/>
    </button>
    <button
      class="icon ghost"
      aria-label="Redo"
      data-tip="Redo"
      disabled={not campaign.can_redo}
      on.click={campaign.redo_change()}
    >
      <Icon name={icons.redo_2}/>
    </button>
  </div>
}
