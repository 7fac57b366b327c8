// The concerts that have been played in this browser, to compare or go back to.
import fields
import extra/data_table
import widgets/dialog
import ./concerts
import ./game { ChoirNumber }

data Line { number: Int, title: Text, score: Int, longest_chain: Int, state: Text }
Line is fields.Fields

fn line_for(number: ChoirNumber) -> Line {
  concert = concerts.as_saved(number)
  Line {
    number,
    title: concerts.title(number),
    score: concert.score(),
    longest_chain: concert.chains.map(chain => chain.links.size).max() else 0,
    state: if concert.is_over() {
      "Finished"
    } else {
      "{concert.yawns_left().with_noun("yawn", "yawns")} left"
    },
  }
}

pub view History(on.close) {
  live columns = [
    data_table.column("title", "Choir"),
    data_table.column("state", "Progress"),
    data_table.column("longest_chain", "Longest chain", numeric: true),
    data_table.column("score", "Score", numeric: true),
  ]
  live lines = concerts.played.map(number => line_for(number))
  live table = data_table.table(@lines, line => "{line.number}", @columns, is_paged: false)

  <dialog.Dialog class="history" aria-label="Your concerts" on.close={on.close()}>
    <h2>"Your concerts"</h2>
    <data_table.Table
      table={@table}
      label="Concerts"
      empty="Make a singer yawn, and your first concert will be here."
      style.max-height="55vh"
    >
      view cell(line, field) {
        if field == "title" {
          <a class="row-link" href="?choir={line.number}" on.click={on.close()}>{line.title}</a>
        } else {
          "{@table.cell_text(line, field)}"
        }
      }
    </data_table.Table>
    <footer>
      <a class="button" href="?choir={concerts.tonight}" on.click={on.close()}>
        "Go to tonight’s choir"
      </a>
      <button class="primary" on.click={on.close()}>"Close"</button>
    </footer>
  </dialog.Dialog>
}
