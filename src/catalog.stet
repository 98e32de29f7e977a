// The lab's catalog of designs, which managers keep and scientists order from.
import calls
import fields
import unicode
import server/backend { Staff, User }
import /share/designs { CodeName, Kind, Label, Notes }
import ./access
import ./lab/design { Design }
import ./state { State }

pub data Details { kind: Kind, target: Label = "", format: Label = "", notes: Notes = "" }
pub data Entry { key code: Text, details: Details, is_retired: Bool }

pub Details is fields.Fields
pub Entry is fields.Fields

fn details_of(design: Design) -> Details {
  Details { kind: design.kind, target: design.target, format: design.format, notes: design.notes }
}

export query list(user: User, db: State) -> List<Entry> {
  access.catalog(db, access.member(user)).map(((code, design)) => Entry {
    code,
    details: details_of(design),
    is_retired: design.is_retired,
  })
}

// Designs come in families, so this adds several that share their details: all of them, or none.
export mutation add(_: Staff, edit db: State, codes: List<CodeName>, details: Details) {
  if codes.is_empty() {
    fail calls.invalid("Enter at least one code name.", field: "codes")
  }

  Details { kind, target, format, notes } = details
  for code in codes {
    if db.designs.find(it => it.name_key, unicode.name_key(code)) is some((taken, _)) {
      fail calls.invalid("The code name {taken} is taken.", field: "codes")
    }

    db.designs.insert(code, Design { kind, target, format, notes })
  }
}
