// The designs that came with an application's advice, and whether each is still free.
import calls
import locale
import ../../src/applications { Offer }
import ../../src/findings { Rival }
import ../../src/progress { Summary }
import ../../src/shown { ShownStage }
import ./design_code
import ./first_few { FirstFew }
import ./shield { Shield }
import ./wording

pub view Offers(summary: Summary, offers: [Offer], may_revise: Bool) {
  live decision = calls.deciding_on(ShownStage { id: summary.id, since: summary.since })

  <hgroup>
    <h2>"Suggested changes"</h2>
    <p>
      "Each was clear of the register and of every waiting application on {locale.moment_date(summary.since, :long)}. None is reserved for you. "
      "The labels go by today's register alone, since other applications are confidential. "
      "Choose a shield to open it in the revising form."
    </p>
  </hgroup>
  if offers.all(offer => not offer.too_close.is_empty()) {
    <p class="alert warning all-taken">
      <span>
        "Every design that was suggested has been taken since."
        if may_revise {
          " " <a href="/applications/{summary.id}/revise">"Revise your application"</a>
          " to look for another."
        }
      </span>
    </p>
  }
  <div class="offers">
    for offer in offers {
      change = wording.change(summary.proposal.design, offer.design)
      <div class="card">
        <a
          href="/applications/{summary.id}/revise?arms={design_code.write(offer.design)}"
          aria-label={change}
        >
          <Shield design={offer.design}/>
          {change}
        </a>
        if offer.too_close.is_empty() {
          <span class="badge success">"Still free"</span>
          if may_revise {
            <button
              class="send"
              aria-label="Send this design: {wording.describe(offer.design)}"
              on.click={await Server.applications.send_offer(@decision.seen, offer.design)}
            >
              "Send this design"
            </button>
          }
        } else {
          <span class="badge danger">"Taken"</span>
          <TakenBy rivals={offer.too_close}/>
        }
      </div>
    }
  </div>
}

const rivals_at_first = 3

view TakenBy(rivals: [Rival]) {
  <div class="taken-by">
    <small>"Too close to the arms of"</small>
    <FirstFew items={rivals} at_first={rivals_at_first}>
      view list(shown) {
        <ul>
          for rival in shown key rival.standing {
            :recorded(number) = rival.standing else panic("offers go by the register alone")
            <li><a href="/register/{number}">{rival.bearer}</a></li>
          }
        </ul>
      }
    </FirstFew>
  </div>
}
