// The dialogs in which a manager adds designs and edits one.
import drafts
import editing { Draft }
import unicode
import widgets/combobox
import widgets/toasts
import ../../share/terms { CodeName, Kind }
import ../../src/catalog { Details, Entry }
import ./layout { Field, FormButtons, FormDialog }

data Family { codes: List<CodeName> = [], details: Details = Details { kind: :candidate } }

pub view NewDesigns(on.close) {
  var draft = Draft.of(Family {})
  live codes = @draft.codes.map(it => combobox.Option { value: it.text(), label: it.text() })

  fn add(family: Family) {
    await Server.catalog.add(family.codes, family.details)
    toasts.show("Added {family.codes.size.with_noun("design", "designs")}.", kind: :success)
  }

  fn enter(picked: [combobox.Option]) {
    @draft.codes.clear()
    for option in picked { editing.enter(edit @draft.codes.add(), option.value) }
  }

  <FormDialog title="Add designs" on.close={on.close()}>
    <form
      edits={edit @draft}
      key={1}
      on.submit={
        await add(form)
        form.reset()
        on.close()
      }
    >
      <fieldset name="codes" class="picker">
        <label for="codes">"Code names"</label>
        <combobox.MultiSelect
          id="codes"
          allows_custom={true}
          options={[]}
          chosen={@codes}
          on.change={enter(value)}
          autofocus
        />
        <small>"Press Enter after each one, or paste a column from a spreadsheet."</small>
      </fieldset>
      <DetailFields details={edit @draft.details}/>
      <drafts.Autosave name="new designs"/>
      <FormButtons save="Add to catalog" on.cancel={on.close()}/>
    </form>
  </FormDialog>
}

pub view DesignEditor(entry: Entry, on.close) {
  var draft = Draft.of(entry.details)
  live pending = Server.catalog.times_pending(entry.code)
  live changes_protein = unicode.trim(@draft.target.text()) != entry.details.target
    or unicode.trim(@draft.format.text()) != entry.details.format

  <FormDialog title="Edit {entry.code}" on.close={on.close()}>
    <form
      edits={edit @draft}
      key={entry.code}
      on.submit={
        await Server.catalog.update(entry.code, form)
        on.close()
      }
    >
      <DetailFields details={edit @draft}/>
      <div role="status">
        if @changes_protein {
          if @pending is some(count) {
            <PendingNotice code={entry.code} count={count}/>
          } else if @pending.failure is some(failure) {
            <p class="alert danger">"Its comparisons couldn't be counted. {failure.message}"</p>
          } else {
            <p class="alert">"Counting the comparisons that have {entry.code}…"</p>
          }
        }
      </div>
      <drafts.Autosave name="design {entry.code}"/>
      <FormButtons
        save="Save"
        is_held={@changes_protein and @pending is none}
        on.cancel={on.close()}
      />
    </form>
  </FormDialog>
}

view PendingNotice(code: Str, count: Int) {
  if count == 0 {
    <p class="alert">"No waiting or scheduled comparison has {code}."</p>
  } else {
    have = count.with_noun(
      "waiting or scheduled comparison has",
      "waiting or scheduled comparisons have",
    )
    <p class="alert warning">"{have} {code}. Saving changes what will be made."</p>
  }
}

view DetailFields(edit details: Draft<Details>) {
  <label>
    "Kind of design"
    <select value={edit @details.kind}>
      for kind in Kind.all { <option value={kind.name}>{kind.label}</option> }
    </select>
  </label>
  <div class="pair">
    <Field label="Target antigen" value={edit @details.target} placeholder="HER2"/>
    <Field label="Protein format" value={edit @details.format} placeholder="IgG1"/>
  </div>
  <label>"Notes" <textarea rows="2" value={edit @details.notes}></textarea></label>
}
