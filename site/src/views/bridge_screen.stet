// The result of the review: how reported profit becomes the figure that the analyst can defend.
import ../deal
import ./findings
import ./waterfall { Waterfall }

pub view BridgeScreen() {
  <section class="panel screen">
    <hgroup>
      <h2>"From reported to defensible profit"</h2>
      <p id="conclusion">{findings.conclusion(deal.bridge)}</p>
    </hgroup>
    <Waterfall/>
  </section>
}
