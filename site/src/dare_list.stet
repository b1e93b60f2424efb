// The dares, each of which puts the sponge in its place when it's chosen.
import icons { Icon }
import ./actions
import ./dares { Dare }
import ./prey

pub view DareList() {
  <ol>
    for number, dare in Dare.all key dare.name {
      is_won = prey.won.has(dare)
      <li class.won={is_won}>
        <button
          class="plain"
          aria-pressed={prey.dare == dare}
          on.click={actions.perform(:choose_dare(dare))}
        >
          <span class="medal">
            if is_won {
              <Icon name={icons.check}/><span class="sr-only">"Done"</span>
            } else {
              "{number + 1}"
            }
          </span>
          <span><strong>{dare.title}</strong><small>{dare.hint}</small></span>
        </button>
      </li>
    }
  </ol>
}
