// The row of controls under the tank.
import icons { Icon }
import ./exhibit
import ./hand
import ./motion { Pace }

pub view Controls(edit skin_percent: Int) {
  <div class="controls">
    <button
      class="primary"
      on.click={
        hand.cancel()
        exhibit.pull_and_release()
      }
    >
      <Icon name={icons.zap}/>"Snap"
    </button>
    <div class="segmented" role="group" aria-label="Speed">
      for pace in Pace.all {
        <button aria-pressed={exhibit.pace == pace} on.click={exhibit.set_pace(pace)}>
          {pace.label}
        </button>
      }
    </div>
    <label>"Skin" <input type="range" min="0" max="100" value={edit @skin_percent}/></label>
  </div>
}
