// Saves an incident's pallets to recall as a spreadsheet. The page writes the file, since only it
// knows the device's time zone.
import browser
import csv
import icons { Icon }
import widgets/toasts
import ../../src/incidents { Incident }
import ../../src/recall { Recalled }
import ./times

pub view RecallListButton(incident: Incident) {
  fn download() {
    name = "recall-check-{incident.number}.csv"
    rows = await Server.recall.list(incident.failures.map(failure => failure.number))
    Files.download(File([sheet(rows)], name))
    if rows.any(row => row.email is none) {
      toasts.show("The Email column is empty. Only quality staff and admins can see addresses.")
    }
  }

  <button on.click={await download()}><Icon name={icons.download}/>"Download recall list"</button>
}

const header = "Pallet,Product,Line,Packing began,Packing ended,Shipped,Delivery,Shipped by,Email"

// Excel needs the byte-order mark to read accents.
fn sheet(rows: [Recalled]) -> Text {
  var text = "\u{feff}{header}\r\n"
  for row in rows {
    cells = [
      row.label,
      row.product,
      row.line,
      times.for_spreadsheet(row.began),
      times.for_spreadsheet(row.ended),
      times.for_spreadsheet(row.shipped_at),
      row.delivery,
      row.shipped_by,
      row.email else "",
    ]

    csv.add_exact_row(edit text, cells.map(cell => never_a_formula(cell)), ',')
  }

  text
}

// `csv.Writer.for_people` has another rule, which lets -5 through and marks the middle of "A,-B".
fn never_a_formula(cell: Str) -> Text {
  if cell.bytes.first() is some('=' | '+' | '-' | '@') { "'{cell}" } else { cell }
}

test never_a_formula {
  "=2+2"       => "'=2+2"
  "+39 06 123" => "'+39 06 123"
  "-5"         => "'-5"
  "@dock"      => "'@dock"
  "A,-B"       => "A,-B"
  ""           => ""
}
