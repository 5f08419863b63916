import icons { Icon }
import widgets/dialog
import widgets/tabs
import widgets/toasts
import widgets/tooltips
import ./deal
import ./place { Screen }
import ./views/bridge_screen { BridgeScreen }
import ./views/claim_form { ClaimForm }
import ./views/claims_screen { ClaimsScreen }
import ./views/deal_form { DealForm }
import ./views/ledger_screen { LedgerScreen }
import ./views/memo { Memo }
import ./views/notices { NoLedger, SampleNotice }
import ./views/summary { Summary }
import ./views/toolbar { Toolbar }

view Page() {
  <div class="app">
    <Masthead/>
    <main>
      if deal.is_sample { <SampleNotice/> }
      if deal.has_ledger { <CurrentScreen/> } else { <NoLedger/> }
    </main>
    match place.form {
      some(:new_deal) => <DealForm is_new={true}/>
      some(:terms) => <DealForm is_new={false}/>
      some(:request(existing)) => <ClaimForm existing={existing} key={existing?.id}/>
      none => {}
    }
    <dialog.ConfirmDialog/>
    <toasts.ToastList/>
    <tooltips.Tooltips/>
  </div>
}

view CurrentScreen() {
  <tabs.Panel id="screens">
    match place.screen {
      :claims => <ClaimsScreen/>
      :bridge => <BridgeScreen/>
      :memo => <Memo/>
      :ledger => <LedgerScreen/>
    }
  </tabs.Panel>
}

view Masthead() {
  <header class="masthead dark">
    <div class="bar">
      <h1>"Was it " <em>"really"</em> " one time?"</h1>
      <p class="company">
        {deal.terms.company} <button class="ghost small" on.click={place.open_dialog(:terms)}>
          <Icon name={icons.pencil}/>"Edit the terms"
        </button>
      </p>
      <Toolbar/>
    </div>
    if deal.has_ledger { <Summary/> }
    <tabs.Tabs
      id="screens"
      class="screens"
      aria-label="Screens"
      items={Screen.all}
      selected={place.screen}
      on.select={place.show_screen(value)}
    >
      view label(screen) { {screen.label} }
    </tabs.Tabs>
  </header>
}
