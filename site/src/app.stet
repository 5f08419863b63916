import widgets/tooltips
import ./deal
import ./views/claims_screen { ClaimsScreen }
import ./views/summary { Summary }
import ./views/toolbar { Toolbar }

view Page() {
  <div class="app">
    <header class="masthead dark">
      <div class="bar">
        <h1>"Was it " <em>"really"</em> " one time?"</h1>
        <p class="company">{deal.terms.company}</p>
        <Toolbar/>
      </div>
      <Summary/>
    </header>
    <main><ClaimsScreen/></main>
    <tooltips.Tooltips/>
  </div>
}
