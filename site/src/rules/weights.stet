// How much each of a claim's entries counts as evidence.
import ./evidence { Match }
import ./ledger { Entry }
import ./money { Money }

// From most to least.
pub table Weight | remark: Str {
  counted        | ""
  routine        | " (routine)"
  set_aside      | " (set aside)"
}

// The references of the entries that the analyst has judged to be unrelated, and of the routine
// costs. Both are borrowed, since either can have thousands.
pub data Weights { set_aside: read Set<Text>, routine: read Set<Text> }

pub fn Weights.weigh(self, entry: Entry) -> Weight {
  if @set_aside.has(entry.reference) { return :set_aside }
  if @routine.has(entry.reference) { :routine } else { :counted }
}

// A sum of similar costs, each way that the suggestion is worked out.
pub data Spending { without_routine: Money, with_routine: Money }

// Adds up a figure for each of the costs that haven't been set aside.
pub fn Weights.add_up(self, costs: [Match], figure: fn(Entry) -> Money) -> Spending {
  counted = costs.sum(it => if @weigh(it.entry) == :counted { figure(it.entry) } else { 0 })
  routine = costs.sum(it => if @weigh(it.entry) == :routine { figure(it.entry) } else { 0 })
  Spending { without_routine: counted, with_routine: counted + routine }
}
