// What the trial rolls say about a yawn, in figures.
import ./choir { Face }
import ./die { Die }
import ./forecast { Forecast, Points }
import ./words

pub view Outlook(forecast: Forecast) {
  <div class="outlook">
    <ul aria-label="The average change in score for each roll">
      for face in 1..=6 {
        <li>
          <svg viewBox="-35 -35 70 73" role="img" aria-label="On a {face}">
            <Die face={Face(face)}/>
          </svg>
          <Change amount={forecast.as_shown_on(Face(face))}/>
        </li>
      }
    </ul>
    <p>
      <Change amount={forecast.as_shown()}/>
      " on average, over {forecast.trials} trial rolls. Blue shows who might catch it."
    </p>
  </div>
}

view Change(amount: Points) {
  <b class.gain={amount > 0.0} class.loss={amount < 0.0}>{words.signed_points(amount)}</b>
}
