// What's said once the concert is over: how the score compares, and what to do next.
import icons { Icon }
import widgets/toasts
import ./address
import ./concerts
import ./game { Game }
import ./results

pub view Review() {
  <dl class="figures">
    <div><dt>"As dealt"</dt><dd>{Game(address.number).score()}</dd></div>
    <div class="yours"><dt>"You"</dt><dd>{concerts.current.score()}</dd></div>
    <div><dt>"The understudy"</dt><dd>{results.understudy_score else 0}</dd></div>
  </dl>
  <p class="aside">
    "The understudy is a computer that conducted this choir too, without peeking at the rolls."
  </p>
  <div class="onward">
    <button class="primary" on.click={concerts.open_new_choir()}>"Conduct another"</button>
    <button on.click={copy_challenge()}><Icon name={icons.link}/>"Challenge a friend"</button>
    <button class="to-notes" on.click={go_to_notes()}>
      <Icon name={icons.arrow_down}/>"Go over both concerts"
    </button>
  </div>
}

fn go_to_notes() {
  Window.focus("notebook")
  Window.scroll_to("notebook")
}

action copy_challenge() {
  skip if running

  link = address.link()
  challenge = "I scored {concerts.current.score()} in Contagious Dice. Can you beat that with the same choir? {link}"
  if await Clipboard.write(challenge) {
    toasts.show("Your score and a link to this choir were copied.", kind: :success)
  } else {
    toasts.show("This browser wouldn’t copy. The link is {link}", kind: :warning, duration: 0s)
  }
}
