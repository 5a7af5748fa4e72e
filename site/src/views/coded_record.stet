// The record, as a statistician would receive it.
import browser
import icons { Icon }
import extra/data_table { DataTable }
import /site/src/derived
import /site/src/navigation
import /site/src/record { Line, Record }
import /site/src/shelf
import ./household_buttons { ExampleButton }
import ./notices { OpenHousehold }
import ./review
import ./threads { Threads }
import ./wording { Words }

const columns = [
  data_table.column("resident", "Resident", filter: true),
  data_table.column("question", "Question", searchable: false),
  data_table.column("words", "As written"),
  data_table.column("code", "Code"),
  data_table.column("label", "Coded as", filter: true),
  data_table.column("remarks", "Remarks", sortable: false),
]

pub view CodedRecord() {
  live coded = Record(shelf.home, derived.mentioned)

  if shelf.home.residents.is_empty() {
    <section class="sheet nothing-yet">
      <OpenHousehold/>
      <h2 id="step-title" tabindex="-1">"There's no record yet"</h2>
      <p class="muted">"It fills in as the questionnaire is answered."</p>
      <ExampleButton/>
    </section>
    return
  }

  <div class="sheets">
    <OpenHousehold/>
    if review.left_to_answer > 0 { <Provisional/> }
    <Threads/>
    <section class="sheet">
      <header class="row">
        <h2>"The coded record"</h2>
        <button on.click={Files.download(File([@coded.csv_text()], "record.csv"))}>
          <Icon name={icons.download}/>"CSV"
        </button>
        <button on.click={Files.download(File([@coded.json_text()], "record.json"))}>
          <Icon name={icons.download}/>"JSON"
        </button>
      </header>
      <Lines lines={@coded.lines}/>
      <small class="muted">
        "A dashed code is a group's. In the CSV file, a cell that a spreadsheet would alter starts with an apostrophe."
      </small>
    </section>
  </div>
}

view Provisional() {
  <p class="alert warning provisional">
    <span>
      "This record is provisional, with {review.left_to_answer.with_noun("question", "questions")} left to answer."
    </span>
    <button class="link" on.click={navigation.go_to(:review)}>"Go to the final check"</button>
  </p>
}

view Lines(lines: List<Line>) {
  live table = data_table.table(lines, line => "{line.number}", columns)

  <DataTable class="lines" table={@table} label="Coded record">
    view cell(line, field) {
      match field {
        "question" => <span class="topic on-{line.question.name}">{line.question.title}</span>
        "words" => <Words text={line.words}/>
        "code" => if not line.code.is_empty() {
          <code class.group={not line.is_language}>{line.code}</code>
        }
        "remarks" => <span class="muted">{line.remarks}</span>
        else => "{@table.cell_text(line, field)}"
      }
    }
  </DataTable>
}
