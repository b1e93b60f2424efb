import ./tank { Tank }

view Page() {
  <main class="dark">
    <header>
      <h1>"The Goblin Shark’s Jaws"</h1>
      <p>"Pull them back and let go. Then move a pivot, and invent a stranger bite."</p>
    </header>
    <div class="stage"><Tank/></div>
  </main>
}
