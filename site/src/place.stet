// Where the analyst is on the page.
import ./deal

var chosen_id: Int? = none

// The claim that's being shown.
pub live current = deal.dossiers.first_where(it => it.id == @chosen_id) else deal.dossiers.first()

pub fn show_claim(id: Int) { @chosen_id = id }
