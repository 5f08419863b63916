// The sum that every decision feeds, which heads each screen.
import ../deal
import ./show

pub view Summary() {
  live bridge = deal.bridge

  <section class="summary" aria-label="Summary">
    <dl class="equation">
      <div>
        <dt>"Reported profit, {show.priced_year()}"</dt><dd>{show.money(@bridge.reported)}</dd>
      </div>
      <div data-sign="+"><dt>"Allowed"</dt><dd>{show.money(@bridge.allowed())}</dd></div>
      <div data-sign="="><dt>"Defensible profit"</dt><dd>{show.money(@bridge.defensible)}</dd></div>
      <div data-sign="→" class="price">
        <dt>"Price at {show.multiple()}"</dt><dd>{show.price(@bridge.defensible)}</dd>
      </div>
    </dl>
    <Tally/>
  </section>
}

view Tally() {
  live bridge = deal.bridge
  live asked = @bridge.asked()

  <div class="tally">
    <p>
      "The seller claims "
      <b>{show.money(@asked)}</b>
      ", for a price of "
      <b>{show.price(@bridge.sellers_figure())}</b>
    </p>
    <div class="track" aria-hidden="true">
      <span class="allowed" style.width="{show.percent(@bridge.allowed(), @asked)}%"></span>
      <span class="refused" style.width="{show.percent(@bridge.refused(), @asked)}%"></span>
    </div>
    <ul>
      <li class="allowed">"{show.money(@bridge.allowed())} allowed"</li>
      <li class="refused">"{show.money(@bridge.refused())} refused"</li>
      <li>"{show.money(@bridge.undecided())} to decide"</li>
    </ul>
  </div>
}
