import widgets/dialog
import ./chart { Chart }
import ./podium { Podium }
import ./scoreboard { Scoreboard }
import ./session
import ./stage { Stage }

view Page() {
  <div class="hall dark">
    <header>
      <h1>"Contagious Dice"</h1>
    </header>
    <main>
      <Stage/>
      <div class="wings">
        <Scoreboard/>
        <Podium/>
        if not session.shows_program {
          <Chart choir={session.on_stage}/>
          <button class="ghost" disabled={not session.can_move} on.click={session.finish_early()}>
            "Sing the final chord now"
          </button>
        }
      </div>
    </main>
    <dialog.ConfirmDialog/>
  </div>
}
