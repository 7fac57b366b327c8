// The notes on both concerts, as two tables.
import extra/data_table
import ./look_back
import ./notes { Notes }
import ./results { Conductor }
import ./session { Bookmark }
import ./words

pub view Notebook() {
  <div id="notebook" class="notebook" tabindex="-1">
    for conductor in Conductor.all {
      if results.notes_of(conductor) is some(found) {
        <Sheet conductor={conductor} notes={found}/>
      }
    }
  </div>
}

view Sheet(conductor: Conductor, notes: Notes) {
  live columns = [
    data_table.column("choice", "Choice", cell_class: "wrap", has_data: false),
    data_table.column("forecast", "Forecast", numeric: true, has_data: false),
    data_table.column("change", "Change", numeric: true, has_data: false),
    data_table.column("luck", "Luck", numeric: true, has_data: false),
    data_table.column("best", "Best choice", numeric: true, has_data: false),
    data_table.column("passed_up", "Passed up", numeric: true, has_data: false),
  ]
  live places = List.filled_by(notes.lines.size, at => Bookmark { conductor, at })
  live table = data_table.table(@places, place => "{place.at}", @columns)

  <section class="notes {conductor.name}">
    <hgroup><h2>{conductor.concert_title}</h2><p>"Press a line to look back."</p></hgroup>
    <data_table.Table class="short-cards" table={@table} label={conductor.concert_title}>
      view cell(place, field) {
        line = notes.lines.get(place.at) else return
        match field {
          "choice" => {
            <button
              class="row-link link"
              aria-current={session.bookmark == place}
              on.click={look_back.open(place)}
            >
              "{place.at + 1}. {words.choice(line.choice())}"
            </button>
            " "
            <small>{words.details(line)}</small>
          }
          "forecast" => "{words.signed_points(line.judgment.forecast)}"
          "change" => if line.change is some(change) { {words.signed(change)} } else { "—" }
          "luck" => if line.luck is some(luck) { {words.signed_points(luck)} } else { "—" }
          "best" => "{words.rated(line.judgment.best, line.judgment.best_forecast)}"
          else => "{line.judgment.passed_up()}"
        }
      }
    </data_table.Table>
    <dl class="totals">
      <div><dt>"As dealt"</dt><dd>{notes.dealt}</dd></div>
      <div><dt>"Forecast"</dt><dd>{words.signed_points(notes.forecast())}</dd></div>
      <div><dt>"Luck"</dt><dd>{words.signed_points(notes.luck())}</dd></div>
      <div><dt>"Final score"</dt><dd>{notes.score}</dd></div>
      <div><dt>"Passed up"</dt><dd>"{notes.passed_up()}"</dd></div>
    </dl>
  </section>
}
