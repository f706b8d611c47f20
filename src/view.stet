// What the screen shows.
import extra/term_ui as ui
import ./app { App }

pub fn show(edit app: App) {
  ui.panel("Pedigree", height: :fill, () => {
    for person in app.family.people { ui.label("{person.sex.symbol} {person.name}") }
  })

  if ui.is_pressed(:char('n'), help: "new person") { _ = app.family.add_person(:female) }
  if ui.is_pressed(:char('q'), help: "quit") { ui.quit() }
  ui.key_help()
}
