import icons { Icon }
import site
import widgets/dialog
import widgets/toasts
import ./chart { Chart }
import ./concerts
import ./podium { Podium }
import ./review { Review }
import ./scoreboard { Scoreboard }
import ./session
import ./show
import ./stage { Stage }

const config = site.Config { base: "./" }

view Page() {
  <div class="hall dark">
    <header>
      <h1>"Contagious Dice"</h1>
      <p class="billing">{concerts.title(concerts.number)}</p>
      <nav>
        <button class="ghost" on.click={concerts.open_new_choir()}>
          <Icon name={icons.dices}/>"New choir"
        </button>
      </nav>
    </header>
    if concerts.is_address_wrong {
      <p class="alert" role="alert">"There’s no choir with that number, so here is tonight’s."</p>
    }
    <main>
      <Stage/>
      <div class="wings">
        <Scoreboard/>
        <Podium/>
        if not session.shows_program {
          <Chart choir={session.on_stage}/>
          <button class="ghost" disabled={not session.can_move} on.click={session.finish_early()}>
            "Sing the final chord now"
          </button>
        } else if show.scene is :still | :replaying {
          <Review/>
        }
      </div>
    </main>
    <dialog.ConfirmDialog/>
    <toasts.ToastList/>
  </div>
}
