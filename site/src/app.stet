import site
import widgets/shortcuts
import widgets/toasts
import ./caption { Caption }
import ./commands
import ./controls { Controls }
import ./figures { Figures }
import ./lengths { Lengths }
import ./panel { Panel }
import ./sharing { ShareButton }
import ./tank { Tank }

// The search for a cure may swing 3,500 designs through their strokes, and has a second to do it.
const config = site.Config { wasm: ["site/src/rescue"] }

with sharing.Copier = sharing.BrowserCopier {}

view Page() {
  var skin_percent = 45
  var listener = shortcuts.Listener()

  <main
    class="dark"
    on.keydown={if @listener.press(event, commands.all) is some(name) { commands.run(name) }}
  >
    <header>
      <hgroup>
        <h1>"The Goblin Shark’s Jaws"</h1>
        <p>"Pull them back and let go. Then move a pivot, and invent a stranger bite."</p>
      </hgroup>
      <ShareButton/>
    </header>
    <div class="stage">
      <div class="glass"><Tank skin_percent={@skin_percent}/><Caption/></div>
      <Controls skin_percent={edit @skin_percent}/>
      <Figures/>
    </div>
    <aside><Lengths/><Panel/></aside>
    <toasts.ToastList/>
  </main>
}
