// The last look at a series' requests, before a guest accepts them together.
import calls
import widgets/dialog
import ../../share/direction { quoted }
import ../../src/my_series { Offer, Requested }
import ./agreeing { AgreeFooter }
import ./groups { Group }
import ./obstacles { ObstacleText, own_obstacle }
import ./time_range { DayAndRange }

pub view AcceptAllDialog(series: Group, on.close) {
  live offer = Server.my_series.offer(series.id)

  <dialog.Dialog aria-label="Accept all" on.close={on.close()}>
    <div class="stack">
      <h2>"Accept these dates of {quoted(series.next().agenda.title)}?"</h2>
      if @offer.failure is some(failure) {
        <p class="alert danger">{failure.message}</p>
      } else if @offer is some(offer) {
        <OfferForm series_id={series.id} offer={offer} on.close={on.close()}/>
      }
    </div>
  </dialog.Dialog>
}

view OfferForm(series_id: Text, offer: Offer, on.close) {
  live decision = calls.deciding_on(offer.terms)

  <form
    on.submit={
      await Server.my_series.accept_all(series_id, @decision.seen)
      await on.close()
    }
  >
    <ul class="list dates" aria-label="Dates" tabindex="0">
      for date in offer.dates { <RequestedRow date={date}/> }
    </ul>
    <AgreeFooter
      agreement={:accept_all}
      shortfalls={offer.terms.shortfalls}
      can_agree={not offer.terms.occasions.is_empty()}
      on.back={on.close()}
    />
  </form>
}

view RequestedRow(date: Requested) {
  <li>
    <div>
      <DayAndRange span={date.local}/>
      if date.availability is not :possible {
        <small><ObstacleText obstacle={own_obstacle(date.availability, date.clash)}/></small>
      }
    </div>
    if date.availability is :busy { <span class="badge">"Left waiting"</span> }
  </li>
}
