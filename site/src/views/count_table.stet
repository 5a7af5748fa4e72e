// How many people and households the trial has for each language.
import browser
import icons { Icon }
import extra/data_table
import /site/src/codes
import /site/src/counts { Counts, Heading, Response, Row }
import /site/src/derived
import /site/src/household { Question }
import /site/src/how_many
import /site/src/reports { TrialRecord }
import /site/src/shelf

fn figure(field: Str, label: Str) -> data_table.Column {
  data_table.column(field, label, sortable: false, numeric: true)
}

fn title_column(field: Str, label: Str) -> data_table.Column {
  data_table.column(field, label, sortable: false, has_data: false)
}

const people_columns = Question.all.map(question => figure(question.name, question.title))
  + [figure("any_question", "Any question")]

const band_columns = [title_column("band", "Languages")] + people_columns

const columns = [title_column("heading", "Language or group")]
  + people_columns
  + [figure("households", "Households")]

pub view CountTable() {
  live made = Counts(shelf.known, derived.all_homes)

  <section class="sheet counts">
    <header class="row">
      <hgroup>
        <h2>"The counts"</h2>
        <p class="covered">
          "{@made.households.with_noun("household is", "households are")} counted, "
          "and {@made.unfinished.with_noun("has", "have")} open questions."
        </p>
      </hgroup>
      <Download label="Counts as CSV" on.click={save("counts.csv", reports.counts_csv(@made))}/>
      <Download
        label="Record as CSV"
        on.click={save("trial-record.csv", TrialRecord(derived.all_homes).csv_text())}
      />
      <Download
        label="Record as JSON"
        on.click={save("trial-record.json", TrialRecord(derived.all_homes).json_text())}
      />
    </header>
    <dl class="responses">
      for response in @made.responses key response.question {
        <Figures response={response} without_work={@made.without_work}/>
      }
    </dl>
    <HowMany/>
    <h3>"Which languages"</h3>
    <Rows rows={@made.rows}/>
    <small class="muted">
      "The last column counts households, and the others count people. Each counts once in a group, so a group may be less than the sum of its rows. "
      "The record has the lines of every household that's counted. In a CSV file, a cell that a spreadsheet would alter starts with an apostrophe."
    </small>
  </section>
}

fn save(name: Str, text: Text) { Files.download(File([text], name)) }

view Download(label: Str, ...button) {<button ...><Icon name={icons.download}/>{label}</button>}

view Figures(response: Response, without_work: Int) {
  <div class="on-{response.question.name}">
    <dt class="topic">{response.question.title}</dt>
    <dd><strong>{response.asked.with_commas()}</strong> " asked"</dd>
    <dd class="muted">"{response.unanswered.with_noun("hasn't", "haven't")} answered"</dd>
    if response.question == :work {
      <dd class="muted">"{without_work.with_noun("hasn't", "haven't")} worked"</dd>
    }
  </div>
}

view HowMany() {
  live rows = how_many.rows(derived.all_homes)
  live table = data_table.table(@rows, row => "{row.band.name}", band_columns)

  <section class="how-many">
    <header class="row">
      <h3>"How many languages"</h3>
      <Download
        label="How many as CSV"
        on.click={save("how-many-languages.csv", reports.how_many_csv(@rows))}
      />
    </header>
    <data_table.Table table={@table} label="How many languages" cards={false}>
      view cell(row, field) {
        if field == "band" { {row.band.label} } else { "{@table.cell_text(row, field)}" }
      }
    </data_table.Table>
    <small class="muted">
      "“Not known” covers people who haven't answered, who gave a name that has no code, or whose names may or may not be the same language, such as “Chinese” and “Cantonese”. "
      "If they have at least three all the same, they're under “Three or more”. A column leaves out anyone who isn't asked its question, and the one for work also those who haven't worked."
    </small>
  </section>
}

view Rows(rows: List<Row>) {
  live table = data_table.table(
    rows,
    row => "{row.heading.kind.name} {row.heading.code}",
    columns,
    query: data_table.Query { page_size: max(1, rows.size) },
  )

  <data_table.Table
    table={@table}
    class="figures"
    label="Counts"
    empty="There are no answers to count."
    cards={false}
  >
    view cell(row, field) {
      if field == "heading" {
        <Title heading={row.heading}/>
      } else {
        "{@table.cell_text(row, field)}"
      }
    }
  </data_table.Table>
}

// How many groups a row is inside.
fn depth(heading: Heading) -> Int {
  groups = codes.parse(heading.code)?.size else 0
  if heading.kind == :not_further_specified { groups + 1 } else { groups }
}

view Title(heading: Heading) {
  <span class="heading {heading.kind.name}" style.padding-inline-start="{10 * depth(heading)}px">
    if heading.kind != :not_coded {
      <code class.group={heading.kind != :language}>{heading.code}</code> " "
    }
    {heading.label}
  </span>
}
