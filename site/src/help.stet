// The rules, as the player reads them.
import widgets/dialog
import widgets/shortcuts
import ./die { Die }
import ./keys

pub view Help(on.close) {
  <dialog.Dialog class="help" aria-label="How to play" on.close={on.close()}>
    <h2 class="dialog-title" tabindex="-1" autofocus>"How to play"</h2>
    <p>
      "Each row scores for its best match or run, and the lit dice are the ones that count. You have six yawns to improve the choir. Choose a singer, and press them again to reroll."
    </p>
    <Example/>
    <ul>
      <li>
        <b>"Yawns spread. "</b>
        "A neighbor who shows the number that was just rolled rerolls too, and may pass it on. Nobody rerolls twice in one yawn."
      </li>
      <li>
        <b>"They go in order: "</b>
        "above, left, right and below, and never diagonally. Singers yawn in the order that they caught it."
      </li>
      <li>
        <b>"Three peppermints "</b>
        "each keep a die from rerolling for the rest of the concert. You can take one back until the next yawn. A right-click gives one quickly."
      </li>
      <li>
        <b>"Blue shading "</b>
        "is the chance of catching the yawn. It comes from trial rolls, which know nothing of the real ones."
      </li>
    </ul>
    <h3>"Choices or luck?"</h3>
    <p>
      "At the end there are notes on your concert, and on that of a computer that conducted the same choir."
    </p>
    <ul>
      <li>
        <b>"Luck "</b>
        "is the real change in score, less the forecast: the average change that showed for that singer."
      </li>
      <li>
        <b>"Points passed up "</b>
        "are the best choice’s forecast, less that of the choice made. The best choice is the singer with the highest forecast, or the final chord, whose forecast is 0. It looks just one yawn ahead, and takes the peppermints as they were."
      </li>
      <li>
        <b>"Press a line "</b>
        "to look back at the choir as it stood then. That changes nothing."
      </li>
    </ul>
    <h3>"Keys"</h3>
    <p>"Tab to the choir, and move about it with the arrows."</p>
    <shortcuts.Sheet commands={keys.commands}/>
    <footer><button class="primary" on.click={on.close()}>"To the concert"</button></footer>
  </dialog.Dialog>
}

view Example() {
  <svg
    viewBox="-90 -40 500 112"
    role="img"
    aria-label="One die rolls a 4. Its neighbor shows a 4, and so rerolls too."
  >
    <Die face={4}/>
    <text y="62">"rolls a 4…"</text>
    <path d="M48 -4 h44 v-8 l20 12 l-20 12 v-8 h-44z"/>
    <g transform="translate(160 0)">
      <Die face={4}/>
      <text y="62">"so this 4 rerolls…"</text>
    </g>
    <g transform="translate(320 0)" opacity="0.6">
      <Die face={2}/>
      <text y="62">"and may set off this"</text>
    </g>
    <path d="M208 -4 h44 v-8 l20 12 l-20 12 v-8 h-44z" opacity="0.4"/>
  </svg>
}
