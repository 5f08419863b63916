// The bridge as a chart, with a row for each step.
import ../deal
import ../place
import ../rules/axis { Axis }
import ../rules/dossier { Dossier }
import ../rules/money { Money }
import ./flags { Flags }
import ./show

pub view Waterfall() {
  live bridge = deal.bridge
  live axis = Axis(@bridge.reported, @bridge.sellers_figure())

  <figure class="waterfall">
    <div class="line heads" aria-hidden="true">
      <span></span>
      <span class="ticks">
        for tick in @axis.ticks {
          <span style.left="{position(tick, @axis)}%">{show.compact(tick)}</span>
        }
      </span>
      <span>"Profit"</span>
      <span>"Price at {show.multiple()}"</span>
    </div>
    <ol>
      <Total label="Reported profit" profit={@bridge.reported} axis={@axis} data-step="reported"/>
      for dossier in deal.dossiers { <Adjustment dossier={dossier} axis={@axis}/> }
      <Total
        label="Defensible profit"
        profit={@bridge.defensible}
        axis={@axis}
        data-step="defensible"
      />
      <Total
        label="The seller's figure"
        profit={@bridge.sellers_figure()}
        axis={@axis}
        data-step="seller"
      />
    </ol>
    <figcaption>
      <span class="key allowed">"Allowed"</span>
      <span class="key refused">"Refused"</span>
      <span class="key undecided">"To decide"</span>
      if @axis.base() != 0 { <span>"The axis doesn't start at zero."</span> }
    </figcaption>
  </figure>
}

view Total(label: Str, profit: Money, axis: Axis, ...li) {
  <li class="line total" ...>
    <span class="name">{label}</span>
    <Lane axis={axis} reached={profit}>
      <Bar
        from={min(axis.base(), profit)}
        to={max(axis.base(), profit)}
        axis={axis}
        class="whole"
        class.cut={axis.base() > 0}
      />
    </Lane>
    <span class="profit">{show.money(profit)}</span>
    <span class="price">{show.price(profit)}</span>
  </li>
}

view Adjustment(dossier: Dossier, axis: Axis) {
  step = dossier.step

  <li class="line" data-step="{dossier.id}" class.nothing={dossier.allowed() == 0}>
    <span class="name">
      <button class="plain" on.click={place.go_to_claim(dossier.id)}>
        {dossier.request.title}
      </button>
      <Flags dossier={dossier}/>
    </span>
    <Lane axis={axis} reached={step.after}>
      <Bar from={step.before} to={step.after} axis={axis} class="allowed"/>
      <Bar
        from={step.after}
        to={step.before + dossier.request.asked}
        axis={axis}
        class={if step.is_decided() { "refused" } else { "undecided" }}
      />
    </Lane>
    <span class="profit">
      <b>
        {
          if step.is_decided() {
            "+{show.money(dossier.allowed())}"
          } else {
            dossier.verdict().label
          }
        }
      </b>
      <small>"of {show.money(dossier.request.asked)}"</small>
    </span>
    <span class="price">
      if step.is_decided() { "+{show.money(step.price_effect(deal.terms.multiple))}" }
    </span>
  </li>
}

// `reached` is the running profit after this row, from which a line leads down to the next.
view Lane(axis: Axis, reached: Money, children: view()) {
  <span class="lane" aria-hidden="true">
    for tick in axis.ticks {
      <span class="rule" style.left="{position(tick, axis)}%"></span>
    }
    <span class="link-down" style.left="{position(reached, axis)}%"></span>
    children()
  </span>
}

view Bar(from: Money, to: Money, axis: Axis, ...span) {
  <span
    class="bar"
    hidden={from == to}
    style.left="{position(from, axis)}%"
    style.width="{show.percent(to - from, axis.high - axis.low)}%"
    ...
  ></span>
}

fn position(profit: Money, axis: Axis) -> F64 {
  show.percent(profit - axis.low, axis.high - axis.low)
}
