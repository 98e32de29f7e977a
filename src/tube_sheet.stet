// A run's tube list as a spreadsheet, for a vendor or a liquid handler.
import csv
import error
import server/backend
import server/http { Request, Staff }
import server/sheets
import server/verbs { Verbs }
import ./access
import ./runs { Tube }
import ./state { database, State }

pub fn add_route(edit router: backend.Router) {
  router.read("GET /sheets/runs/:number", (staff: Staff<Text>, request: Request, number: Int) => {
    database.read(request, db => {
      download(db, access.manager(staff), number) catch _missing { fail error.not_found() }
    })
  })
}

// The file's name says whether the list can still change.
fn download(db: State, manager: access.Member, number: Int) -> http.Response {
  run = access.run(db, manager, number)
  name = if run.stage is :open { "run-{number}-draft.csv" } else { "run-{number}.csv" }
  sheets.download(name, sheet_of(runs.tubes_of(db, manager, number, run.rack)))
}

fn sheet_of(tubes: [Tube]) -> csv.Writer {
  var sheet = csv.Writer.for_people(',', [:general, :words, :words, :words, :words, :words])
  sheet.write_row(["Tube", "Design", "Kind", "Target", "Format", "Needed by"])
  for tube in tubes {
    needed_by = tube.needed_by.map(number => "#{number}").join(" ")
    sheet.write_row([
      "{tube.number}",
      tube.design,
      tube.kind.label,
      tube.target,
      tube.format,
      needed_by,
    ])
  }

  sheet
}
