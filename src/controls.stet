// What each key does, and the dialogs that keys open. A trial and the demo have keys of their own.
import extra/term_ui as ui
import ./app { App }
import ./trial { Question }

// Handles the keys, lists them in a row, and draws the dialog that's open.
pub fn show(edit app: App) {
  if ui.is_pressed(:char('p'), help: "product") { app.open_products() }
  if ui.is_pressed(:char('z'), help: "zoom") { app.is_zoomed = not app.is_zoomed }
  if ui.is_pressed(:char('r'), help: "reset times") { app.dialog = :confirm_reset }
  if ui.is_pressed(:char('t'), help: "trial") { app.trial = :asking(Question {}) }
  if ui.is_pressed(:char('q'), help: "quit") { ui.quit() }
  ui.key_help()

  match app.dialog {
    some(:products(highlighted)) => product_dialog(edit app, highlighted)
    some(:confirm_reset) => reset_dialog(edit app)
    none => {}
  }
}

fn product_dialog(edit app: App, highlighted: Size) {
  ui.dialog("products", "Which product is being dried?", () => {
    products = app.plant.products
    row = ui.list(
      "products",
      products.size,
      highlighted,
      height: :at_most(10),
      at => ui.label(products[at].name),
    )
    app.dialog = :products(row)
    if ui.is_pressed(:enter, help: "choose") { app.choose_product(row) }
    dialog_keys(edit app)
  })
}

fn reset_dialog(edit app: App) {
  ui.dialog("reset", "Set the times back to zero?", () => {
    if ui.is_pressed(:char('y'), help: "reset") { app.reset_tally() }
    dialog_keys(edit app)
  })
}

fn dialog_keys(edit app: App) {
  if ui.is_pressed(:escape, help: "cancel") { app.dialog = none }
  if ui.is_pressed(:char('q'), help: "quit") { ui.quit() }
  ui.key_help()
}
