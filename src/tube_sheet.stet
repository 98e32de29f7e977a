// A run's tube list as two CSV files, which have the same columns and rows.
import csv
import error
import server/backend
import server/http { Request, Staff }
import server/sheets
import server/verbs { Verbs }
import ./access
import ./runs { Tube }
import ./state { database, State }

// The file for spreadsheets marks each cell that one would take for a number or a formula. The
// file for instruments has each cell just as it is.
type Audience = spreadsheets | instruments

pub fn add_downloads(edit router: backend.Router) {
  router.read("GET /sheets/runs/:number", (staff: Staff<Text>, request: Request, number: Int) => {
    database.read(request, db => download(db, access.manager(staff), number, :spreadsheets))
  })

  router.read(
    "GET /sheets/runs/:number/instruments",
    (staff: Staff<Text>, request: Request, number: Int) => {
      database.read(request, db => download(db, access.manager(staff), number, :instruments))
    },
  )
}

// The file's name says whether the list can still change.
fn download(db: State, manager: access.Member, number: Int, audience: Audience) -> http.Response {
  run = access.run(db, manager, number) catch _missing { fail error.not_found() }
  tubes = runs.tubes_of(db, manager, number, run.rack)
  ending = if run.stage is :open { "-draft.csv" } else { ".csv" }
  match audience {
    :spreadsheets => sheets.download("run-{number}{ending}", for_spreadsheets(tubes))

    // sheets.download would add a byte-order mark.
    :instruments => http.bytes(200, "text/csv; charset=utf-8", for_instruments(tubes).into_bytes())
      .as_attachment("run-{number}-instruments{ending}")
  }
}

fn for_spreadsheets(tubes: [Tube]) -> csv.Writer {
  var sheet = csv.Writer.for_people(',', [:general, :words, :words, :words, :words, :words])
  write_tubes(edit sheet, tubes)
  sheet
}

fn for_instruments(tubes: [Tube]) -> Text {
  var sheet = csv.Writer.for_programs(',')
  write_tubes(edit sheet, tubes)
  sheet.take_text()
}

fn write_tubes(edit sheet: csv.Writer, tubes: [Tube]) {
  sheet.write_row(["Tube", "Design", "Kind", "Target", "Format", "Needed by"])
  for tube in tubes {
    needed_by = tube.needed_by.map(number => "#{number}").join(" ")
    sheet.write_row([
      "{tube.number}",
      tube.design,
      tube.kind.label,
      tube.target,
      tube.format,
      needed_by,
    ])
  }
}
