import site
import widgets/shortcuts
import widgets/toasts
import ./actions
import ./caption { Caption }
import ./controls { Controls, ShareButton }
import ./figures { Figures }
import ./panel { Panel }
import ./setting_list { SettingList }
import ./sharing
import ./tank { Tank }

// The search for a cure may swing 3,500 designs through their strokes, and has a second to do it.
const config = site.Config { wasm: ["site/src/rescue"] }

with sharing.Copier = sharing.BrowserCopier {}

view Page() {
  var listener = shortcuts.Listener()

  <main
    class="dark"
    on.keydown={if @listener.press(event, actions.commands) is some(id) { actions.perform(id) }}
  >
    <header>
      <hgroup>
        <h1>"The Goblin Shark’s Jaws"</h1>
        <p>"Pull them back and let go. Then move a pivot, and invent a stranger bite."</p>
      </hgroup>
      <ShareButton/>
    </header>
    <div class="stage">
      <div class="glass"><Tank/><Caption/></div>
      <Controls/>
      <Figures/>
    </div>
    <aside><SettingList/><Panel/></aside>
    <toasts.ToastList/>
  </main>
}
