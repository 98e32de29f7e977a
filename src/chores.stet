// What needs a lab manager's attention.
import server/backend { User }
import ./access
import ./roles
import ./state { database }

// Nothing needs doing if they all have their defaults, as they do for a scientist.
pub data Chores {
  needs_designs: Bool = false,
  needs_run: Bool = false,
  waiting_comparisons: Int = 0,
  newcomers: Int = 0,
}

export query list(user: User) -> Chores {
  member = access.member(user)
  if not member.is_manager { return Chores {} }

  db = database.state()
  on_offer = access.catalog(db, member).filter(((_, design)) => not design.is_retired)
  Chores {
    needs_designs: not on_offer.any(((_, design)) => design.kind is :candidate)
      or not on_offer.any(((_, design)) => design.kind is :reference),
    needs_run: access.runs(db, member, :open).is_empty(),
    waiting_comparisons: access.waiting(db, member).size,
    newcomers: database.members().list().items.count(person => {
      roles.with_rank(person.role) is :newcomer and not person.disabled
    }),
  }
}
