// The buttons at the top of every screen.
import icons { Icon }
import ../deal
import ../place

pub view Toolbar() {
  <div class="row toolbar">
    <button
      class="ghost icon"
      aria-label="Undo"
      data-tip="Undo"
      disabled={not deal.can_undo}
      on.click={deal.undo_step()}
    >
      <Icon name={icons.undo_2}/>
    </button>
    <button
      class="ghost icon"
      aria-label="Redo"
      data-tip="Redo"
      disabled={not deal.can_redo}
      on.click={deal.redo_step()}
    >
      <Icon name={icons.redo_2}/>
    </button>
    <button class="load" on.click={place.open_dialog(:new_deal)}>
      <Icon name={icons.upload}/>"Load a deal"
    </button>
  </div>
}
