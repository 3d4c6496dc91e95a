// The last look at a series' requests, before a guest accepts them together.
import calls
import widgets/dialog
import ../../share/direction { quoted }
import ../../src/my_series { Offer, Requested }
import ./cost_notice { Shortfalls }
import ./groups { Group }
import ./obstacles { ObstacleText, own_obstacle }
import ./time_range { DayAndRange }

pub view AcceptAllDialog(series: Group, on.close) {
  live offer = Server.my_series.offer(series.id)

  <dialog.Dialog aria-label="Accept all" on.close={on.close()}>
    <div class="stack">
      <h2>"Accept these dates of {quoted(series.next().agenda.title)}?"</h2>
      if @offer.failure is some(failure) {
        <p class="alert danger">{failure.message}</p>
      } else if @offer is some(offer) {
        <OfferForm series_id={series.id} offer={offer} on.close={on.close()}/>
      }
    </div>
  </dialog.Dialog>
}

view OfferForm(series_id: Text, offer: Offer, on.close) {
  live decision = calls.deciding_on(offer.terms)
  live is_forcing = not offer.terms.shortfalls.is_empty()

  <form
    on.submit={
      await Server.my_series.accept_all(series_id, @decision.seen)
      await on.close()
    }
  >
    <ul class="list dates" aria-label="Dates" tabindex="0">
      for date in offer.dates { <RequestedRow date={date}/> }
    </ul>
    <footer class="pinned">
      if @is_forcing {
        <Shortfalls shortfalls={offer.terms.shortfalls} cause="all these dates"/>
      }
      <button type="button" on.click={on.close()}>"Back"</button>
      <button
        class={if @is_forcing { "danger" } else { "primary" }}
        disabled={offer.terms.occasions.is_empty()}
      >
        if @is_forcing { "Force them in" } else { "Accept them" }
      </button>
    </footer>
  </form>
}

view RequestedRow(date: Requested) {
  <li>
    <div>
      <DayAndRange span={date.local}/>
      if date.availability is not :possible {
        <small><ObstacleText obstacle={own_obstacle(date.availability, date.clash)}/></small>
      }
    </div>
    if date.availability is :busy { <span class="badge">"Left waiting"</span> }
  </li>
}
