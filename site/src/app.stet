import icons { Icon }
import site
import widgets/dialog
import ./views/questionnaire { Questionnaire }

const config = site.Config { base: "./" }

view Page() {
  <header id="top" class="masthead">
    <h1 class="title"><Icon name={icons.messages_square}/>"Household Language Questionnaire"</h1>
  </header>
  <main><Questionnaire/></main>
  <footer class="small-print">
    "This is a trial form, and not an official census. What you write stays in this browser."
  </footer>
  <dialog.ConfirmDialog/>
}
