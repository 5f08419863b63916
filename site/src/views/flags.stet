// The short labels that go wherever a claim is named.
import ../rules/dossier { Dossier, Verdict }

pub view Flags(dossier: Dossier) {
  <span class="flags">
    for flag in flags_of(dossier) key flag.text {
      <span class="badge {flag.tone}">{flag.text}</span>
    }
  </span>
}

pub view VerdictLabel(verdict: Verdict) {
  <span class="verdict" data-verdict={verdict.name}>{verdict.label}</span>
}

data Flag { text: Text, tone: Literal }

fn flags_of(dossier: Dossier) -> List<Flag> {
  var flags = List<Flag>()
  years = dossier.history.years_with_similar
  if years > 0 {
    flags.push(Flag {
      text: "Similar in {years.with_noun("other year", "other years")}",
      tone: "warning",
    })
  } else if dossier.history.has_only_routine() {
    flags.push(Flag { text: "Routine costs only", tone: "quiet" })
  } else if not dossier.evidence.recurrences.is_empty() {
    flags.push(Flag { text: "Similar costs set aside", tone: "quiet" })
  }

  if dossier.evidence.reversals.any(it => not it.is_wholly_aside(dossier.set_aside)) {
    flags.push(Flag { text: "Reversal", tone: "danger" })
  } else if not dossier.evidence.reversals.is_empty() {
    flags.push(Flag { text: "Reversal set aside", tone: "quiet" })
  }

  if not dossier.overlaps.is_empty() { flags.push(Flag { text: "Overlap", tone: "quiet" }) }
  if dossier.advice.unbooked > 0 {
    flags.push(Flag { text: "More than booked", tone: "danger" })
  }

  if not dossier.citations.missing.is_empty() {
    flags.push(Flag { text: "Missing entry", tone: "danger" })
  }

  if dossier.history.other_years == 0 {
    flags.push(Flag { text: "No other years to test", tone: "quiet" })
  }

  if flags.is_empty() { flags.push(Flag { text: "Nothing found", tone: "success" }) }
  flags
}
