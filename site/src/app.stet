import ./game { Game }
import ./stage { Stage }

var concert = Game(1)

view Page() {
  <div class="hall dark">
    <header>
      <h1>"Contagious Dice"</h1>
    </header>
    <main><Stage choir={@concert.choir}/></main>
  </div>
}
