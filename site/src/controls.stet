// The row of controls under the tank.
import icons { Icon }
import ./bench
import ./commands
import ./exhibit
import ./motion { Pace }
import ./range { Range }

fn choose_pace(pace: Pace) {
  bench.forget_rescue()
  exhibit.set_pace(pace)
}

pub view Controls(edit skin_percent: Int) {
  <div class="controls">
    <button class="primary" on.click={commands.run(:snap)}><Icon name={icons.zap}/>"Snap"</button>
    <div class="segmented" role="group" aria-label="Speed">
      for pace in Pace.all {
        <button aria-pressed={exhibit.pace == pace} on.click={choose_pace(pace)}>
          {pace.label}
        </button>
      }
    </div>
    <label>
      "Skin"
      <Range
        min="0"
        max="100"
        setting={@skin_percent}
        on.slide={
          bench.forget_rescue()
          @skin_percent = value
        }
        on.cancel={@skin_percent = value}
      />
    </label>
    <div class="row end">
      <button class="ghost" disabled={not bench.shop.can_undo()} on.click={commands.run(:undo)}>
        <Icon name={icons.undo_2}/>"Undo"
      </button>
      <button class="ghost" disabled={not bench.shop.can_redo()} on.click={commands.run(:redo)}>
        <Icon name={icons.redo_2}/>"Redo"
      </button>
    </div>
  </div>
}
