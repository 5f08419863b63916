// What the keyboard can do, so that a long queue can be worked through without the mouse.
import widgets/shortcuts { Command, Keys }
import ./deal
import ./forms
import ./place
import ./rules/money { Money }

pub table Action | label: Str                      | keys: Keys {
  next           | "Show the next claim"           | "j"
  previous       | "Show the previous claim"       | "k"
  follow         | "Follow the evidence"           | "e"
  allow_all      | "Allow all that the books bear" | "a"
  allow_part     | "Allow part"                    | "p"
  allow_none     | "Allow none"                    | "n"
  undo           | "Undo"                          | "mod+z"
  redo           | "Redo"                          | "mod+shift+z"
  help           | "Show these shortcuts"          | "?"
}

pub const all =
  Action.all.map(action => Command { id: action, label: action.label, keys: action.keys })

// A claim can be decided only while it's on the screen, with its evidence.
pub live available = all.filter(command => {
  command.id is :undo | :redo | :help or (place.screen == :claims and deal.has_ledger)
})

pub fn run(action: Action) {
  match action {
    :next => place.move_in_queue(1)
    :previous => place.move_in_queue(-1)
    :follow => place.decide(place.current?.advice.supported else return)
    :allow_all => if ceiling() > 0 { place.decide(ceiling()) }
    :allow_part => if ceiling() > 0 { forms.open_part() }
    :allow_none => place.decide(0)
    :undo => deal.undo_step()
    :redo => deal.redo_step()
    :help => forms.open_dialog(:shortcuts)
  }
}

fn ceiling() -> Money { place.current?.advice.ceiling else 0 }
