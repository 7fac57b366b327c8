// What the trial rolls say about a yawn, in figures.
import ./choir { Face }
import ./die { Die }
import ./forecast { Forecast }
import ./words

pub view Outlook(forecast: Forecast) {
  <div class="outlook">
    <ul aria-label="The average change in score for each roll">
      for face in 1..=6 {
        <li>
          <svg viewBox="-35 -35 70 73" role="img" aria-label="On a {face}">
            <Die face={Face(face)}/>
          </svg>
          <Change amount={forecast.average_change_on(Face(face))}/>
        </li>
      }
    </ul>
    <p>
      <Change amount={forecast.average_change()}/>
      " on average, over {forecast.trials} trial rolls. Blue shows who might catch it."
    </p>
  </div>
}

view Change(amount: F64) {
  live text = words.signed(amount, places: 1)

  <b class.gain={@text.starts_with("+")} class.loss={@text.starts_with("−")}>{@text}</b>
}
