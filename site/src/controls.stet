// The row of controls under the tank, and the button above it.
import icons { Icon }
import ./actions
import ./bench
import ./display
import ./exhibit
import ./motion { Pace }
import ./slider { Slider }

pub view Controls() {
  <div class="controls">
    <button class="primary" on.click={actions.perform(:snap)}>
      <Icon name={icons.zap}/>"Snap"
    </button>
    <div class="segmented" role="group" aria-label="Speed">
      for pace in Pace.all {
        <button aria-pressed={exhibit.pace == pace} on.click={actions.perform(:set_pace(pace))}>
          {pace.label}
        </button>
      }
    </div>
    <label>
      "Skin"
      <Slider
        min="0"
        max="100"
        current={display.skin_percent}
        on.slide={actions.perform(:set_skin(value))}
        on.cancel={display.set_skin(value)}
      />
    </label>
    <div class="row end">
      <button class="ghost" disabled={not bench.shop.can_undo()} on.click={actions.perform(:undo)}>
        <Icon name={icons.undo_2}/>"Undo"
      </button>
      <button class="ghost" disabled={not bench.shop.can_redo()} on.click={actions.perform(:redo)}>
        <Icon name={icons.redo_2}/>"Redo"
      </button>
    </div>
  </div>
}

pub view ShareButton() {
  <button
    class="ghost"
    style.margin-inline-start="auto"
    style.flex="none"
    on.click={actions.perform(:copy_link)}
  >
    <Icon name={icons.link}/>"Copy link"
  </button>
}
