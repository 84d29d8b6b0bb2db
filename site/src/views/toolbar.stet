// The buttons that moor, haul in and keep the buoys, and undo changes to them. They have to stay
// under the pointer, so nothing that they change may stand above them on the page.
import icons { Icon }
import ../changes
import ../game
import ../history
import ../holds
import ../keeping
import ../rules/choir { letter }

pub view Toolbar(...section) {
  live count = game.singers.buoys.size

  <section class="toolbar" aria-label="Tools" tabindex="-1" ...>
    <div class="tools">
      if game.singers.has_room() {
        <button class="small moor buoy-{@count}" on.click={changes.moor()}>
          <Icon name={icons.anchor}/>"Moor {letter(@count)}"
        </button>
      } else {
        <span class="full">"No spare buoy"</span>
      }
      if @count > 1 {
        <button class="small ghost" on.click={changes.haul_in()}>
          "Haul in {letter(@count - 1)}"
        </button>
      }
      <button
        class="small ghost icon end"
        aria-label="Undo"
        data-tip="Undo"
        disabled={not history.can_undo}
        on.click={game.step_back()}
      >
        <Icon name={icons.undo_2}/>
      </button>
      <button
        class="small ghost icon"
        aria-label="Redo"
        data-tip="Redo"
        disabled={not history.can_redo}
        on.click={game.step_forward()}
      >
        <Icon name={icons.redo_2}/>
      </button>
      <button
        class="small ghost icon"
        aria-label="Start over"
        data-tip="Start over"
        on.click={changes.start_over()}
      >
        <Icon name={icons.rotate_ccw}/>
      </button>
    </div>
    <Keeping/>
  </section>
}

view Keeping() {
  var presses = 0

  fn keep() {
    keeping.keep()
    @presses += 1
  }

  <div class="tools">
    <p id="kept" role="status">
      // A new key makes a screen reader say it at every press, though the words are the same.
      if keeping.is_kept { <span key={@presses}>"These buoys are kept."</span> }
    </p>
    <button class="small ghost end" on.click={keep()}><Icon name={icons.bookmark}/>"Keep"</button>
    <button
      class="small ghost"
      class.locked={holds.has_buoy}
      disabled={not keeping.can_bring_back}
      on.click={keeping.bring_back()}
    >
      <Icon name={icons.archive_restore}/>"Bring back"
    </button>
  </div>
}
