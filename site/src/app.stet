import ./controls { Controls }
import ./tank { Tank }

view Page() {
  var skin_percent = 45

  <main class="dark">
    <header>
      <h1>"The Goblin Shark’s Jaws"</h1>
      <p>"Pull them back and let go. Then move a pivot, and invent a stranger bite."</p>
    </header>
    <div class="stage">
      <Tank skin_percent={@skin_percent}/>
      <Controls skin_percent={edit @skin_percent}/>
    </div>
  </main>
}
