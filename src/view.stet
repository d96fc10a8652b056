// What the screen shows, and what each key does.
import extra/term_ui as ui
import ./stock { Sari, money_text }

const sari_columns = [
  ui.TableColumn { title: "No.", width: :fixed(4), align: :right },
  ui.TableColumn { title: "Price", width: :fixed(9), align: :right },
  ui.TableColumn { title: "Pieces", width: :fixed(6), align: :right },
  ui.TableColumn { title: "Sari" },
]

pub fn show(saris: [Sari], edit selected: Size) {
  selected = ui.table_list("saris", sari_columns, saris.size, selected, (row, column) => {
    sari = saris[row]
    cells: List<Text> = ["{sari.number}", money_text(sari.price), "{sari.pieces}", sari.name]
    ui.label(cells[column], align: sari_columns[column].align)
  })

  if ui.is_pressed(:char('q'), help: "quit") { ui.quit() }
  ui.key_help()
}
