import widgets/tabs
import widgets/tooltips
import ./deal
import ./place { Screen }
import ./views/bridge_screen { BridgeScreen }
import ./views/claims_screen { ClaimsScreen }
import ./views/ledger_screen { LedgerScreen }
import ./views/summary { Summary }
import ./views/toolbar { Toolbar }

view Page() {
  <div class="app">
    <Masthead/>
    <main>
      <tabs.Panel id="screens">
        match place.screen {
          :claims => <ClaimsScreen/>
          :bridge => <BridgeScreen/>
          :ledger => <LedgerScreen/>
        }
      </tabs.Panel>
    </main>
    <tooltips.Tooltips/>
  </div>
}

view Masthead() {
  <header class="masthead dark">
    <div class="bar">
      <h1>"Was it " <em>"really"</em> " one time?"</h1>
      <p class="company">{deal.terms.company}</p>
      <Toolbar/>
    </div>
    <Summary/>
    <tabs.Tabs
      id="screens"
      class="screens"
      aria-label="Screens"
      items={Screen.all}
      selected={place.screen}
      on.select={place.show_screen(value)}
    >
      view label(screen) { {screen.label} }
    </tabs.Tabs>
  </header>
}
