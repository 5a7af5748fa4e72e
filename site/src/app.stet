import icons { Icon }
import site
import widgets/dialog
import ./views/residents { Residents }

const config = site.Config { base: "./" }

view Page() {
  <header class="masthead">
    <p class="title"><Icon name={icons.messages_square}/>"Household Language Questionnaire"</p>
  </header>
  <main><Residents/></main>
  <footer class="small-print">
    "This is a trial form, and not an official census. What you write stays in this browser."
  </footer>
  <dialog.ConfirmDialog/>
}
