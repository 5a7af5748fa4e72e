// The statistician's view of all the households.
import /site/src/shelf
import ./count_table { CountTable }
import ./household_buttons { ExampleButton }
import ./household_list { HouseholdList }

pub view TrialSection() {
  if shelf.kept.folders.all(folder => folder.contents is :removed) {
    <section class="sheet nothing-yet">
      <h2>"There are no households yet"</h2>
      <p class="muted">"Each one is kept here, from its first resident."</p>
      <ExampleButton/>
    </section>
    return
  }

  <div class="sheets"><HouseholdList/><CountTable/></div>
}
