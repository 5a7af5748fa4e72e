// The trial's households, with what can be done to each.
import fields
import icons { Icon }
import extra/data_table { DataTable }
import widgets/dialog
import /site/src/derived
import /site/src/edits
import /site/src/shelf
import ./household_buttons { NewHouseholdButton }
import ./residents

// A damaged household has no figures.
data Summary {
  id: Text,
  number: Int,
  names: Text = "",
  people: Int? = none,
  open_questions: Int? = none,
  is_counted: Bool = false,
}

Summary is fields.Fields { writes_null = true }

const columns = [
  data_table.column("number", "Household", also_shows: ["names"]),
  data_table.column("people", "People", numeric: true, searchable: false),
  data_table.column("open_questions", "Open questions", numeric: true, searchable: false),
  data_table.column("is_counted", "In the counts", searchable: false),
  data_table.actions_column("Open or remove", width: 140),
]

fn summaries() -> List<Summary> {
  open_counts = Map.of(derived.all_homes, coded => (coded.number, coded.open_count()))
  shelf.kept.folders.filter_map(folder => match folder.contents {
    :kept(home) => Summary {
      id: folder.id,
      number: folder.number,
      names: home.residents.map(resident => resident.name).join(", "),
      people: home.residents.size,
      open_questions: open_counts.get(folder.number),
      is_counted: not home.is_left_out,
    }
    :damaged(_) => Summary { id: folder.id, number: folder.number }
    :removed => none
  })
}

action remove(household: Summary) {
  skip if running

  is_open = household.id == shelf.open_id
  var detail = "Everyone's answers will be erased, and its number won't be used again."
  if is_open and residents.has_newcomer {
    detail += " The details in its form will be dropped too."
  }

  if await dialog.confirm(
    "Remove household {household.number}?",
    detail: detail,
    accept: "Remove",
    is_destructive: true,
  ) {
    if is_open { residents.drop_newcomer() }
    edits.remove_household(household.id)
  }
}

pub view HouseholdList() {
  // A short page keeps the counts within reach.
  var query = data_table.Query { page_size: 10 }
  live rows = summaries()
  live table =
    data_table.table(@rows, row => "{row.number}", columns, @query, on.query: @query = value)

  <section class="sheet households" tabindex="-1">
    <header class="row">
      <hgroup>
        <h2>"Households"</h2>
        <p>"A household that's left out is kept, but isn't counted."</p>
      </hgroup>
      <NewHouseholdButton class="primary"/>
    </header>
    <DataTable table={@table} label="Households">
      view cell(row, field) {
        match field {
          "number" => <Title household={row}/>
          "is_counted" => <Counted household={row}/>
          "actions" => <Actions household={row}/>
          else => "{@table.cell_text(row, field)}"
        }
      }
    </DataTable>
  </section>
}

view Title(household: Summary) {
  <div class="which">
    <strong>"Household {household.number}"</strong>
    if shelf.open?.id == household.id { <span class="badge primary">"Open now"</span> }
    <small class="muted">{household.names}</small>
  </div>
}

view Counted(household: Summary) {
  if household.people is none {
    <span class="badge danger">"Damaged"</span>
    return
  }

  <label>
    <input
      type="checkbox"
      role="switch"
      aria-label="Count household {household.number}"
      checked={household.is_counted}
      on.change={edits.set_left_out(household.id, not checked)}
    />
    if household.is_counted { "Counted" } else { "Left out" }
  </label>
}

view Actions(household: Summary) {
  <div class="actions">
    if household.people is not none {
      <button
        class="small"
        aria-label="Open household {household.number}"
        on.click={household_buttons.switch_to(household.id)}
      >
        "Open"
      </button>
    }
    <button
      class="ghost icon small"
      aria-label="Remove household {household.number}"
      on.click={remove(household)}
    >
      <Icon name={icons.trash_2}/>
    </button>
  </div>
}
