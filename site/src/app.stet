import icons { Icon }
import router
import site
import widgets/dialog
import widgets/tabs
import ./navigation { Section }
import ./shelf
import ./views/coded_record { CodedRecord }
import ./views/editor { Editor }
import ./views/notices { StorageAlerts }
import ./views/questionnaire { Questionnaire }
import ./views/residents
import ./views/trial_section { TrialSection }

const config = site.Config { base: "./" }

// What's typed isn't saved until it's added.
task ask_before_losing_typing {
  run while navigation.has_drafts or residents.has_newcomer or shelf.has_unsaved

  await router.ask_before_leaving("Leave without adding what you've typed?")
}

view Page() {
  <header id="top" class="masthead">
    <h1 class="title"><Icon name={icons.messages_square}/>"Household Language Questionnaire"</h1>
    <tabs.Tabs
      id="sections"
      aria-label="Sections"
      items={Section.all}
      selected={navigation.section}
      on.select={navigation.show(value)}
    >
      view label(section) { {section.title} }
    </tabs.Tabs>
  </header>
  <main class="sheets">
    <StorageAlerts/>
    <tabs.Panel id="sections">
      match navigation.section {
        :questionnaire => <Questionnaire/>
        :record => <CodedRecord/>
        :trial => <TrialSection/>
        :classification => <Editor/>
      }
    </tabs.Panel>
  </main>
  <footer class="small-print">
    "This is a trial form, and not an official census. What you write stays in this browser."
  </footer>
  <dialog.ConfirmDialog/>
}
