// A field for choosing designs of one kind, by searching the catalog or by pasting code names.
import editing { Draft }
import locale
import text_search
import unicode
import widgets/combobox { Option }
import ../../share/terms { Kind }
import ../../src/catalog { Entry }
import ../../src/runs { Summary }

const most_offered = 50

pub view DesignPicker(
  name: HtmlName,
  label: Str,
  kind: Kind,
  edit codes: Draft<List<Text>>,
  entries: List<Entry>,
  unfinished: List<Summary>,
) {
  var search = ""
  live chosen = @codes.value() else []
  live on_offer = Map.of(
    entries.filter(it => it.details.kind == kind and not it.is_retired),
    it => (copy it.code, copy it),
  )
  live offered = matching(@on_offer.values().filter(it => not @chosen.has(it.code)), @search)

  <fieldset name="choice.{name}" class="picker {kind.name}">
    <label for={name}>{label}</label>
    <combobox.MultiSelect
      id={name}
      allows_custom={true}
      placeholder={if @chosen.is_empty() { "Search the catalog, or paste code names" }}
      chosen={@chosen.map(option)}
      options={after_typed(@search, @offered)}
      on.search={@search = value}
      on.change={@codes.set(as_listed(value, entries))}
    >
      view chip(picked) {
        <span class="code" class.unknown={not @on_offer.has(picked.value)}>{picked.label}</span>
      }
      view row(found) {
        <span class="code" class.as-typed={found.value.is_empty()}>{found.label}</span>
        if @on_offer.get(found.value) is some(entry) {
          <small class="muted">"{entry.details.target} {entry.details.format}"</small>
        }
        if open_run_with(found.value, unfinished) is some(number) {
          <span class="badge success end">"Already in run {number}"</span>
        }
      }
    </combobox.MultiSelect>
    if @on_offer.is_empty() {
      <small>"The catalog has no {kind.name}s to order. A lab manager can add some."</small>
    }
  </fieldset>
}

fn option(code: Text) -> Option { Option { value: code, label: code } }

// A MultiSelect always starts at its first option, which is the one that Enter takes. So what was
// typed goes first, and the style sheet hides it. It has no value, since the list would leave it
// out if that were already chosen.
fn after_typed(typed: Str, offered: [Text]) -> List<Option> {
  if offered.is_empty() { return [] }
  [Option { value: "", label: unicode.trim(typed) }] + offered.map(option)
}

// A code name that's typed in full comes first, so that longer ones don't crowd it out.
fn matching(entries: [Entry], search: Str) -> List<Text> {
  found = entries.filter(it => text_search.contains("{it.code} {it.details.target}", search.trim()))
  var codes = found.map(it => copy it.code)
  locale.sort_by(edit codes, code => copy code)
  codes.sort_by(code => unicode.name_key(code) != unicode.name_key(search))
  codes.truncate(most_offered)
  codes
}

// A typed or pasted code name may be in other capitals than the catalog's.
fn as_listed(picked: [Option], entries: [Entry]) -> List<Text> {
  listed = Map.of(entries, it => (unicode.name_key(it.code), copy it.code))
  codes = picked.map(it => Text(listed.get(unicode.name_key(it.label)) else it.label))
  Set.of(codes.filter(code => not code.is_empty())).keys()
}

fn open_run_with(code: Str, unfinished: [Summary]) -> Int? {
  unfinished.first_where(
    run => run.stage is :open and run.tubes.any(it => it.design == code)
  )?.number
}
