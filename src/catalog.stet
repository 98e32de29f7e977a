// The lab's catalog of designs, which managers keep and scientists order from.
import calls { Edit, Seen }
import fields
import unicode
import server/backend { Staff, User }
import /share/terms { CodeName, Kind, Label, Notes }
import ./access { Member }
import ./lab/design { Design, Protein, has_odd_dash, is_legible }
import ./state { State }

pub data Details { kind: Kind, target: Label = "", format: Label = "", notes: Notes = "" }

// `tubes_made` counts its tubes in complete runs, and `tubes_failed` those of them that are marked.
pub data Entry {
  key code: Text,
  details: Details,
  is_retired: Bool,
  times_ordered: Int,
  tubes_made: Int = 0,
  tubes_failed: Int = 0,
}

pub Details is fields.Fields
pub Entry is fields.Fields

fn details_of(design: Design) -> Details {
  Details { kind: design.kind, target: design.target, format: design.format, notes: design.notes }
}

fn entry_of(db: State, member: Member, code: Str, design: Design) -> Entry {
  Entry {
    code,
    details: details_of(design),
    is_retired: design.is_retired,
    times_ordered: access.times_ordered(db, member, code),
    tubes_made: access.tubes_made(db, member, code),
    tubes_failed: access.tubes_failed(db, member, code),
  }
}

fn design_of(details: Details, is_retired: Bool) -> Design {
  Details { kind, target, format, notes } = details
  Design { kind, target: unicode.trim(target), format: unicode.trim(format), notes, is_retired }
}

export query list(user: User, db: State) -> List<Entry> {
  member = access.member(user)
  access.catalog(db, member).map(((code, design)) => entry_of(db, member, code, design))
}

// How many waiting or scheduled comparisons have this design.
export query times_pending(staff: Staff, db: State, code: Text) -> Int {
  access.times_pending(db, access.manager(staff), code)
}

// Designs come in families, so this adds several that share their details: all of them, or none.
export mutation add(_: Staff, edit db: State, codes: List<CodeName>, details: Details) {
  if codes.is_empty() {
    fail calls.invalid("Enter at least one code name.", field: "codes")
  }

  for code in codes {
    invariant every listed: Text {
      if (old db).designs.row(listed) is some(design) { db.designs.row(listed) == design }
    }

    if not is_legible(code) {
      fail calls.invalid(
        "{code} has a hidden character or an odd space. Type it in by hand.",
        field: "codes",
      )
    }

    if has_odd_dash(code) {
      fail calls.invalid(
        "{code} has a dash or a minus sign. Type a plain hyphen (-) instead.",
        field: "codes",
      )
    }

    if db.designs.find(it => it.name_key, unicode.name_key(code)) is some((taken, _)) {
      fail calls.invalid("The code name {taken} is taken.", field: "codes")
    }

    db.designs.insert(code, design_of(details, is_retired: false))
  }
}

// A run that has a copy already has it from an earlier edit, and so from nearer to its lock.
fn keep_for_locked_runs(edit db: State, code: Str, protein: Protein) {
  locked = db.locked_runs_with(code)
  for done, run in locked {
    invariant every earlier in locked[..done] {
      db.locked_proteins.row((earlier, code)) is not none
    }

    if not db.locked_proteins.has((run, code)) { db.locked_proteins.put((run, code), protein) }
  }
}

export mutation update(staff: Staff, edit db: State, code: Text, change: Edit<Details>) -> Details {
  saved = access.design(db, access.manager(staff), code)
  changed = design_of(change.over(details_of(saved)), saved.is_retired)
  keep_for_locked_runs(edit db, code, saved.protein())
  if changed.recipe() != saved.recipe() { db.record_for_edit(code, saved.recipe()) }
  db.designs.put(code, changed)
  details_of(changed)
}

export mutation set_retired(staff: Staff, edit db: State, code: Text, is_retired: Bool) {
  saved = access.design(db, access.manager(staff), code)
  db.designs.put(code, Design { ..saved, is_retired })
}

export mutation remove(staff: Staff, edit db: State, seen: Seen<Entry>) {
  code = seen.value.code
  manager = access.manager(staff)
  entry = entry_of(db, manager, code, access.design(db, manager, code))
  if entry.times_ordered > 0 {
    fail calls.invalid("{code} has been ordered, so it stays on record. Retire it instead.")
  }

  seen.check_unchanged(entry)
  db.designs.remove(code)
}
