// The concerts that have been played in this browser, to compare or go back to.
import extra/data_table
import widgets/dialog
import ./address
import ./concerts
import ./record { Line }
import ./results
import ./words

pub view History(on.close) {
  live columns = [
    data_table.column("title", "Choir"),
    data_table.column("state", "Progress"),
    data_table.column("longest_chain", "Longest chain", width: 136, numeric: true),
    data_table.column("score", "Score", width: 88, numeric: true),
    data_table.column("rival_score", "Understudy", width: 124, numeric: true),
    data_table.column("lead", "Lead", width: 84, numeric: true),
  ]
  live listed = concerts.played.map(number => concerts.as_saved(number))
  live lines = @listed.map(concert => {
    record.line_for(concert, address.title(concert.number), results.known_rival_score(concert))
  })

  live table = data_table.table(@lines, line => "{line.number}", @columns, is_paged: false)

  task fill_in {
    restart on @listed

    for concert in copy @listed { await results.work_out_rival_score(concert) }
  }

  <dialog.Dialog class="history" aria-label="Your concerts" on.close={on.close()}>
    <h2>"Your concerts"</h2>
    if not @lines.is_empty() { <Counts lines={@lines}/> }
    <data_table.Table
      table={@table}
      label="Concerts"
      empty="Make a singer yawn, and your first concert will be here."
      style.max-height="min(55vh, 100dvh - 184px)"
    >
      view cell(line, field) {
        match field {
          "title" => {
            <a class="row-link" href="?choir={line.number}" on.click={on.close()}>{line.title}</a>
          }
          "rival_score" | "lead" if line.lead is none => {
            <span class="blank">
              if line.is_over { "…" } else { "—" }
            </span>
          }
          "lead" if line.lead is some(lead) => {
            <b class.ahead={lead > 0} class.behind={lead < 0}>{words.signed(F64(lead))}</b>
          }
          else => "{@table.cell_text(line, field)}"
        }
      }
    </data_table.Table>
    <footer>
      <a class="button" href="?choir={address.tonight}" on.click={on.close()}>
        "Go to tonight’s choir"
      </a>
      <button class="primary" on.click={on.close()}>"Close"</button>
    </footer>
  </dialog.Dialog>
}

view Counts(lines: List<Line>) {
  <p class="counts" role="status">
    if record.tally(lines) is some(tally) {
      "You’re "
      <b class="ahead">"ahead in {tally.ahead}"</b>
      ", "
      <b class="behind">"behind in {tally.behind}"</b>
      " and "
      <b>"level in {tally.level}"</b>
      if tally.unfinished > 0 { ", with {tally.unfinished} unfinished." } else { "." }
    } else {
      "Working out your record…"

      // A screen reader would otherwise read out every step.
      <span class="blank" aria-hidden="true">
        " {lines.count(line => line.is_waiting())} to go"
      </span>
    }
  </p>
}
