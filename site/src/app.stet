import ./chart { Chart }
import ./podium { Podium }
import ./scoreboard { Scoreboard }
import ./session
import ./stage { Stage }

view Page() {
  <div class="hall dark">
    <header>
      <h1>"Contagious Dice"</h1>
    </header>
    <main>
      <Stage/>
      <div class="wings">
        <Scoreboard/>
        <Podium/>
        <Chart choir={session.on_stage}/>
      </div>
    </main>
  </div>
}
