// The concerts that have been played in this browser, to compare or go back to.
import extra/data_table
import widgets/dialog
import ./address
import ./concerts
import ./record { Listing }
import ./results
import ./words

pub view History(on.close) {
  live columns = [
    data_table.column("title", "Choir"),
    data_table.column("state", "Progress"),
    data_table.column("longest_chain", "Longest chain", width: 136, numeric: true),
    data_table.column("score", "Score", width: 88, numeric: true),
    data_table.column("understudy_score", "Understudy", width: 124, numeric: true),
    data_table.column("lead", "Lead", width: 84, numeric: true),
  ]
  live played = concerts.played.map(number => concerts.as_saved(number))
  live listings = @played.map(concert => {
    title = address.title(concert.number)
    record.listing_for(concert, title, results.known_understudy_score(concert))
  })

  live table = data_table.table(@listings, listing => "{listing.number}", @columns, is_paged: false)

  task fill_in {
    restart on @played

    for concert in copy @played { await results.work_out_understudy_score(concert) }
  }

  <dialog.Dialog class="history" aria-label="Your concerts" on.close={on.close()}>
    <h2 class="dialog-title">"Your concerts"</h2>
    if not @listings.is_empty() { <Counts listings={@listings}/> }
    <data_table.Table
      class="short-cards"
      table={@table}
      label="Concerts"
      empty="Make a singer yawn, and your first concert will be here."
      style.max-height="min(55vh, 100dvh - 184px)"
    >
      view cell(listing, field) {
        match field {
          "title" => {
            <a class="row-link" href="?choir={listing.number}" on.click={on.close()}>
              {listing.title}
            </a>
          }
          "understudy_score" | "lead" if listing.lead is none => {
            <span class="blank">
              if listing.is_over { "…" } else { "—" }
            </span>
          }
          "lead" if listing.lead is some(lead) => {
            <b class.ahead={lead > 0} class.behind={lead < 0}>{words.signed(lead)}</b>
          }
          else => "{@table.cell_text(listing, field)}"
        }
      }
    </data_table.Table>
    <footer>
      <a class="button" href="?choir={address.tonight}" on.click={on.close()}>
        "Go to tonight’s choir"
      </a>
      <button class="primary" on.click={on.close()}>"Close"</button>
    </footer>
  </dialog.Dialog>
}

view Counts(listings: List<Listing>) {
  <p class="counts" role="status">
    if record.tally(listings) is some(tally) {
      "You’re "
      <b class="ahead">"ahead in {tally.ahead}"</b>
      ", "
      <b class="behind">"behind in {tally.behind}"</b>
      " and "
      <b>"level in {tally.level}"</b>
      if tally.unfinished > 0 { ", with {tally.unfinished} unfinished." } else { "." }
    } else {
      "Working out your record…"

      // A screen reader would otherwise read out every step.
      <span class="blank" aria-hidden="true">
        " {listings.count(listing => listing.is_waiting())} to go"
      </span>
    }
  </p>
}
