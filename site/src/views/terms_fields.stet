// The fields for a deal's terms, which may be half filled in.
import locale
import time { YearMonth }
import ../rules/ledger { Ledger }
import ../rules/money { Multiple }
import ../rules/requests { Request }
import ../rules/review { Currency, Terms }
import ../rules/years
import ./show

pub data TermsDraft {
  company: Text = "",
  reported: Text = "",
  multiple: Multiple? = none,
  currency: Currency = :usd,
  last_month: Int = 12,
  // This is none until one is picked, and the files decide.
  year: Int? = none,
}

pub fn TermsDraft.from(terms: Terms) -> TermsDraft {
  TermsDraft {
    company: terms.company,
    reported: show.for_field(terms.reported),
    multiple: terms.multiple,
    currency: terms.currency,
    last_month: terms.year_end.month,
    year: terms.year_end.year,
  }
}

pub data Incomplete { sentence: Text }

pub fn TermsDraft.finish(self, choices: YearChoices) -> Terms {
  if @company.is_blank() { fail Incomplete { sentence: "Enter the company's name." } }
  Terms {
    company: @company.trim(),
    reported: show.read_typed(@reported) else fail Incomplete {
      sentence: "Enter the reported profit as an amount, such as {show.for_field(1_250_000)}.",
    },
    multiple: @multiple else fail Incomplete { sentence: "Enter the multiple, such as 6." },
    year_end: YearMonth {
      year: choices.chosen else fail Incomplete { sentence: "Choose the ledger's file." },
      month: @last_month,
    },
    currency: @currency,
  }
}

pub data YearChoices { all: List<Int>, chosen: Int? }

// Unless a year has been picked, it's the one in which most of the cited entries fall.
pub fn year_choices(
  ledger: Ledger,
  requests: [Request],
  last_month: Int,
  picked: Int?,
) -> YearChoices {
  end = YearMonth { year: 2000, month: last_month }
  var citations = Map<Int, Int>()
  for _, entry in ledger.entries {
    citations.get_or_insert(years.year_of(entry.date, end), 0) += requests.count(
      it => it.cites(entry)
    )
  }

  all = citations.keys().sorted()
  likeliest = all.max_by(year => (citations[year], year))
  YearChoices { all, chosen: all.first_where(year => year == picked) else likeliest }
}

pub view TermsFields(edit draft: TermsDraft, choices: YearChoices) {
  <div class="fields">
    <label class="long">"Company" <input autocomplete="off" value={edit @draft.company}/></label>
    <label>
      "Currency"
      <select value={edit @draft.currency}>
        for currency in Currency.all {
          <option value={currency.name}>{currency.name.upper_ascii()}</option>
        }
      </select>
    </label>
    <label>
      "Years end in"
      <select value={edit @draft.last_month}>
        for month in 1..=12 {
          <option value="{month}">{locale.month_name(month)}</option>
        }
      </select>
    </label>
    <label>
      "Year being priced"
      <select
        disabled={choices.all.is_empty()}
        value={choices.chosen}
        on.change={@draft.year = value}
      >
        for year in choices.all {
          <option value="{year}">
            {years.label(year, YearMonth { year, month: @draft.last_month })}
          </option>
        }
      </select>
    </label>
    <label>"Reported profit" <input autocomplete="off" value={edit @draft.reported}/></label>
    <label>
      "Multiple of profit"
      <input inputmode="decimal" autocomplete="off" value={edit @draft.multiple}/>
    </label>
  </div>
}
