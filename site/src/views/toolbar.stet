// The buttons at the top of every screen.
import icons { Icon }
import widgets/menus
import ../deal
import ../forms
import ../new_deal
import ../sample/sample
import ./saved_reviews

pub view Toolbar() {
  <div class="row toolbar">
    <button
      class="ghost icon"
      aria-label="Undo"
      data-tip="Undo"
      disabled={not deal.can_undo}
      on.click={deal.undo_step()}
    >
      <Icon name={icons.undo_2}/>
    </button>
    <button
      class="ghost icon"
      aria-label="Redo"
      data-tip="Redo"
      disabled={not deal.can_redo}
      on.click={deal.redo_step()}
    >
      <Icon name={icons.redo_2}/>
    </button>
    <menus.Menu class="ghost icon" aria-label="More">
      view label() { <Icon name={icons.ellipsis}/> }
      <menus.MenuItem disabled={not deal.has_ledger} on.click={saved_reviews.save_to_file()}>
        "Save the review to a file"
      </menus.MenuItem>
      <menus.MenuItem on.click={start_sample()}>"Start the sample again"</menus.MenuItem>
      <menus.MenuItem on.click={forms.open_dialog(:shortcuts)}>"Keyboard shortcuts"</menus.MenuItem>
    </menus.Menu>
    <button class="load" on.click={forms.open_dialog(:new_deal)}>
      <Icon name={icons.upload}/>"Load a deal"
    </button>
  </div>
}

action start_sample() {
  skip if running

  await new_deal.start(sample.sample_review(), none)
}
