// A claim's similar costs in their groups, with each year's total.
import fields
import extra/data_table { Query }
import ../deal
import ../place
import ../rules/dossier { Dossier }
import ../rules/groups { Group }
import ./show

// `at` is a position among the claim's groups.
data Row { at: Int }
Row is fields.Fields

const page_size = 25

// On the screen, a row can be chosen, and has a box that says whether its entries count as
// evidence. A table that's printed has neither, and has only its first page.
pub view GroupTable(dossier: Dossier, is_printed: Bool = false) {
  var chosen = Query {}
  live grouping = dossier.grouping
  live years = dossier.history.years.map(year => year.period.year)
  live width = width_needed(@grouping.groups, @years)
  live is_long = @grouping.groups.size > page_size
  live table = data_table.table(
    List.filled_by(@grouping.groups.size, at => Row { at }),
    row => "{row.at}",
    columns(@years, is_printed),
    if @is_long { @chosen } else { Query { page_size } },
    on.query: @chosen = value,
  )

  <div class="groups" class.printed={is_printed} style.font-size="{@width}rem">
    <data_table.Table table={@table} label="Groups of similar costs" cards={false}>
      view cell(row, field) {
        group = @grouping.groups[row.at]
        match field {
          "group" => <Summary group={group} years={@years} set_aside={dossier.set_aside}>
            if is_printed { {title_of(group)} } else { <Chooser group={group} id={dossier.id}/> }
          </Summary>
          "counts" => <CountBox group={group} dossier={dossier}/>
          else => <Total
            group={group}
            year={field.to_int() else panic("the other columns are years")}
          />
        }
      }
    </data_table.Table>
    if @is_long and is_printed {
      <p>"And {(@grouping.groups.size - page_size).with_noun("more group", "more groups")}."</p>
    } else if @is_long {
      <data_table.Footer table={@table} label="Pages of groups"/>
    }
  </div>
}

// `children` is the group's title.
view Summary(group: Group, years: [Int], set_aside: Set<Text>, children: view()) {
  live counted = group.counted(set_aside)
  size = group.references.size

  <div>
    <div class="heading">
      children()
      match group.id.mark {
        :plain => {}
        :unusually_large => " " <span class="badge warning">"Unusually large"</span>
        :routine => " " <span class="badge">"Routine"</span>
      }
    </div>
    <small class="about">
      "{account_of(group)} · {size.with_noun("entry", "entries")}"
      if @counted == 0 {
        ", set aside"
      } else if @counted < size {
        ", {(size - @counted).with_commas()} set aside"
      }
    </small>
    <dl class="folded">
      for year in years {
        <div><dt>{show.year(year)}</dt><dd><Total group={group} year={year}/></dd></div>
      }
    </dl>
  </div>
}

// Narrows a claim's lists to the group, or widens them again.
view Chooser(group: Group, id: Int) {
  live is_chosen = place.chosen_groups.get(id) == group.id

  <button
    class="link row-link"
    aria-label="List only {describe(group)}"
    aria-pressed={@is_chosen}
    on.click={if @is_chosen { place.clear_group(id) } else { place.choose_group(id, group.id) }}
  >
    {title_of(group)}
  </button>
}

view Total(group: Group, year: Int) {
  <span class="year-total">
    if group.by_year.get(year) is some(total) { {show.money(total)} } else { "—" }
  </span>
}

view CountBox(group: Group, dossier: Dossier) {
  live counted = group.counted(dossier.set_aside)

  <input
    type="checkbox"
    aria-label="Count {describe(group)}"
    checked={@counted == group.references.size}
    indeterminate={0 < @counted < group.references.size}
    on.change={deal.count_as_evidence(dossier.id, group.references, checked)}
  />
}

fn columns(years: [Int], is_printed: Bool) -> List<data_table.Column> {
  var all: List<data_table.Column> = [
    data_table.column("group", "Group", cell_class: "wrap", has_data: false),
  ]
  for year in years {
    all.push(data_table.column("{year}", show.year(year), numeric: true, has_data: false))
  }

  if not is_printed {
    all.push(data_table.column("counts", "Counts", numeric: true, has_data: false))
  }

  all
}

// In rems, roughly. With less room than this, the years fold under each group's name.
fn width_needed(groups: [Group], years: [Int]) -> Int {
  characters = years.sum(year => {
    largest = groups.filter_map(group => group.by_year.get(year)).max() else 0
    max(show.money(largest).char_count(), 6)
  })

  13 + years.size + characters.ceil_div(2)
}

fn title_of(group: Group) -> Text {
  if group.earliest.memo.is_blank() { "No memo" } else { group.earliest.memo }
}

fn account_of(group: Group) -> Text {
  if group.earliest.account.is_blank() { "No account" } else { group.earliest.account }
}

// It tells a group from any other that has the same memo.
pub fn describe(group: Group) -> Text {
  large = if group.id.mark == :unusually_large { ", unusually large" } else { "" }
  "{title_of(group)} ({account_of(group)}{large})"
}
