// The concert hall: how the parts of the page are put together.
import icons { Icon }
import random
import site
import worker
import widgets/dialog
import widgets/shortcuts
import widgets/toasts
import ./actions
import ./address
import ./aim
import ./chart { Chart }
import ./concerts
import ./diary
import ./game
import ./help { Help }
import ./history { History }
import ./keys { Shortcut }
import ./notebook { Notebook }
import ./podium { Podium }
import ./results
import ./review { Review }
import ./scoreboard { Scoreboard }
import ./session
import ./sound
import ./stage { Stage }
import ./understudy

const config = site.Config { base: "./" }

// The real rolls come out only by dealing a choir or playing a move, and a move is played only to
// rebuild a saved concert, or in the understudy's own. package.stet says which files may do those.
claim never uses game.real_rolls except [game.Game.new, game.Game.play]
claim never uses game.Game.play except [game.rebuild, understudy.conduct]

// Nor is a move tried out in a copy of the diary.
claim never uses diary.Diary.play except [concerts.play]
claim never uses game.rebuild except [diary.Diary.concert]
claim never uses diary.from_text except [concerts.saved, concerts.old_diary]

// The saved diary changes only by a move, so none can be played and then undone.
claim never uses Storage.set except [concerts.play, sound.toggle]

// The trials are rolled when the page is built, so only the real rolls run the generator.
claim never uses random.new except [game.real_rolls]
claim never uses random.stream except [game.real_rolls]

// The server may never answer. So the page makes no request of its own, and only one function,
// which gives up in time, waits for a worker's script.
claim never uses network
claim never uses worker.Workers except [results.score_from_worker]

var shows_help = false
var shows_history = false
var listener = shortcuts.Listener()

view Page() {
  <div
    class="hall dark"
    on.keydown={
      if not event.repeat and @listener.press(event, keys.commands) is some(shortcut) {
        run(shortcut)
      }
    }
  >
    <Header/>
    <div class="alerts">
      if address.is_wrong {
        <p class="alert" role="alert">"There’s no choir with that number, so here is tonight’s."</p>
      }
      if concerts.is_damaged {
        <p class="alert" role="alert">
          "Something saved couldn’t be read, and has been left out of your concerts."
        </p>
      }
    </div>
    <main>
      <Stage/>
      <Wings/>
      if session.shows_review { <Notebook/> }
    </main>
    if @shows_help { <Help on.close={@shows_help = false}/> }
    if @shows_history { <History on.close={@shows_history = false}/> }
    <dialog.ConfirmDialog/>
    <toasts.ToastList/>
  </div>
}

fn run(shortcut: Shortcut) {
  match shortcut {
    :yawn => actions.yawn(aim.yawn_key_target() else return)
    :mint => actions.toggle_mint(aim.mint_key_target() else return)
    :let_go => aim.let_go()
    :help => @shows_help = true
  }
}

view Header() {
  <header>
    <hgroup>
      <h1>"Contagious Dice"</h1>
      <p>{address.title(address.number)}</p>
    </hgroup>
    <div class="tools">
      <Tool label="How to play" icon={icons.circle_question_mark} on.click={@shows_help = true}/>
      <Tool
        label={if sound.is_muted { "Unmute" } else { "Mute" }}
        icon={if sound.is_muted { icons.volume_x } else { icons.volume_2 }}
        on.click={sound.toggle()}
      />
      <Tool label="Your concerts" icon={icons.scroll_text} on.click={@shows_history = true}/>
      <Tool label="New choir" icon={icons.dices} on.click={concerts.open_new_choir()}/>
    </div>
  </header>
}

view Tool(label: Str, icon: icons.Drawing, ...button) {
  <button class="ghost" aria-label={label} ...>
    <Icon name={icon}/>
    <span class="tool-label">{label}</span>
  </button>
}

view Wings() {
  <div class="wings">
    <Scoreboard/>
    <Podium/>
    if not session.shows_program {
      <Chart choir={session.on_stage}/>
      <button disabled={not session.can_move} on.click={actions.finish_early()}>
        "Sing the final chord now"
      </button>
    } else if session.shows_review {
      if session.is_looking_back and not concerts.current.chains.is_empty() {
        <button on.click={actions.replay()}>
          <Icon name={icons.play}/>"Replay your longest chain"
        </button>
      }
      <Review/>
    }
  </div>
}
