import icons { Icon }
import ../editing
import ../sharing
import ./comparing { PinButton }

pub view Masthead() {
  <header class="masthead">
    <h1><Icon name={icons.scale}/>"Collateral Terms Preview"</h1>
    <p>"A firm that owes too much hands over collateral. See what your terms leave uncovered."</p>
    <div class="tools">
      <button
        class="ghost icon"
        aria-label="Undo"
        data-tip="Undo"
        disabled={not editing.can_undo}
        on.click={editing.travel(:undo)}
      >
        <Icon name={icons.undo_2}/>
      </button>
      <button
        class="ghost icon"
        aria-label="Redo"
        data-tip="Redo"
        disabled={not editing.can_redo}
        on.click={editing.travel(:redo)}
      >
        <Icon name={icons.redo_2}/>
      </button>
      <PinButton/>
      <button class="primary" on.click={sharing.copy_link()}>
        <Icon name={icons.link}/>"Copy link"
      </button>
    </div>
  </header>
}
