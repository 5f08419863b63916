import icons { Icon }
import widgets/dialog
import widgets/shortcuts
import widgets/tabs
import widgets/toasts
import widgets/tooltips
import ./commands
import ./deal
import ./forms
import ./place { Screen }
import ./views/bridge_screen { BridgeScreen }
import ./views/claim_form { ClaimForm }
import ./views/claims_screen { ClaimsScreen }
import ./views/deal_form { DealForm }
import ./views/ledger_screen { LedgerScreen }
import ./views/memo { Memo }
import ./views/notices { NoLedger, SampleNotice, UnreadableNotice }
import ./views/summary { Summary }
import ./views/toolbar { Toolbar }

view Page() {
  var keys = shortcuts.Listener()

  <div
    class="app"
    on.keydown={if @keys.press(event, commands.available) is some(action) { commands.run(action) }}
  >
    <Masthead/>
    <main>
      if deal.is_unreadable { <UnreadableNotice/> }
      if deal.is_sample { <SampleNotice/> }
      if deal.has_ledger { <CurrentScreen key={deal.ledger_key}/> } else { <NoLedger/> }
    </main>
    <OpenDialog/>
    <dialog.ConfirmDialog/>
    <toasts.ToastList/>
    <tooltips.Tooltips/>
  </div>
}

view CurrentScreen() {
  <tabs.Panel id="screens">
    match place.screen {
      :claims => <ClaimsScreen/>
      :bridge => <BridgeScreen/>
      :memo => <Memo/>
      :ledger => <LedgerScreen/>
    }
  </tabs.Panel>
}

view OpenDialog() {
  shown = forms.dialog_shown else return

  match shown {
    :new_deal => <DealForm is_new={true}/>
    :terms => <DealForm is_new={false}/>
    :request(existing) => <ClaimForm existing={existing} key={existing?.id}/>
    :shortcuts => <ShortcutsHelp/>
  }
}

view ShortcutsHelp() {
  <dialog.Dialog aria-label="Keyboard shortcuts" on.close={forms.close_dialog()}>
    <h2>"Keyboard shortcuts"</h2>
    <shortcuts.Sheet commands={commands.all}/>
    <footer><button on.click={forms.close_dialog()}>"Close"</button></footer>
  </dialog.Dialog>
}

view Masthead() {
  <header id="masthead" class="masthead dark">
    <div class="bar">
      <h1>"Was it " <em>"really"</em> " one time?"</h1>
      <p class="company">
        {deal.terms.company} <button class="ghost small" on.click={forms.open_dialog(:terms)}>
          <Icon name={icons.pencil}/>"Edit the terms"
        </button>
      </p>
      <Toolbar/>
    </div>
    if deal.has_ledger { <Summary/> }
    <tabs.Tabs
      id="screens"
      class="screens"
      aria-label="Screens"
      items={Screen.all}
      selected={place.screen}
      on.select={place.show_screen(value)}
    >
      view label(screen) { {screen.label} }
    </tabs.Tabs>
  </header>
}
