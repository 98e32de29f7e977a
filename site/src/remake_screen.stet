// Where a scientist chooses which lost candidates to remake, and sees which run they'd go in.
import calls
import drafts
import editing { Draft }
import router
import widgets/toasts
import ../../src/catalog
import ../../src/comparisons
import ../../src/order_checks { Choice }
import ../../src/remakes { Candidate }
import ../../src/runs
import ./forecast_panel { ForecastCard }
import ./layout { Shell }
import ./parts

view RemakeScreen(number: Int) at "/comparisons/{number}/remake" in Shell {
  live original = await Server.comparisons.one(number)
  live offer = await Server.remakes.offer(number)

  // Neither of these is shown. The forecast is asked for again whenever one of them changes, which
  // is how it follows the rest of the lab.
  live entries = await Server.catalog.list()
  live unfinished = await Server.runs.unfinished()

  live remakable = @offer.candidates.filter(it => it.problem is none).map(it => copy it.code)
  var draft = Draft<List<Text>>.blank().preset((edit new) => new.set(@remakable))

  live chosen = @draft.value() else []
  live decision = calls.deciding_on(@offer.differences)
  live differences =
    @offer.differences.filter(it => @chosen.has(it.code) or @offer.references.has(it.code))
  live choice = Choice { candidates: @chosen, references: @offer.references }

  <title>"Order a remake"</title>
  <header>
    <hgroup>
      <h1>"Order a remake"</h1>
      <p>"Of comparison #{number}, " <a href="/comparisons/{number}">{@original.about.title}</a></p>
    </hgroup>
  </header>

  <form
    class="order"
    edits={edit @draft}
    key={number}
    on.submit={
      remake = await Server.remakes.order(number, @decision.seen, form)
      toasts.show("Remake #{remake} has been ordered.", kind: :success)
      router.push("/comparisons/{remake}")
    }
  >
    <div class="stack">
      <LostPicker codes={edit @draft} candidates={@offer.candidates} remakable={@remakable}/>
      <div class="picker">
        <span>"References"</span>
        <div class="codes reference">
          for i, code in @offer.references key i { <span class="code">{code}</span> }
        </div>
        <small>"All of them are made again, in the same run as the candidates."</small>
      </div>
      <small class="muted">
        "It starts with the original's title and notes, which you can then edit."
      </small>
      <drafts.Autosave name="remake"/>
    </div>
    <ForecastCard
      choice={@choice}
      entries={@entries}
      unfinished={@unfinished}
      hint={
        if @chosen.is_empty() {
          "Choose some lost candidates to see which run has room."
        } else {
          none
        }
      }
      has_only_hint={@chosen.is_empty()}
    >
      if not @differences.is_empty() {
        <parts.Differences differences={@differences} verb="would be made"/>
      }
      <button class="primary" disabled={@chosen.is_empty()}>"Order remake"</button>
    </ForecastCard>
  </form>
}

// One that's ticked and can no longer be remade stays here, so that it can be unticked.
view LostPicker(edit codes: Draft<List<Text>>, candidates: List<Candidate>, remakable: List<Text>) {
  live ticked = Set.of(@codes.value() else [])
  live shown = candidates.filter(it => it.is_lost or @ticked.has(it.code))

  <fieldset id="lost" class="picker">
    <legend>"Lost candidates to remake"</legend>
    if @shown.is_empty() {
      <p class="empty">"This comparison has lost no candidate."</p>
    }
    if remakable.size > 1 {
      <div class="row">
        <button type="button" class="ghost small" on.click={@codes.set(remakable)}>
          "Tick all"
        </button>
        <button type="button" class="ghost small" on.click={@codes.clear()}>"Untick all"</button>
      </div>
    }
    <ul>
      for it in @shown {
        <li>
          <label>
            <input
              type="checkbox"
              value={it.code}
              checked={edit @codes}
              disabled={it.problem is not none and not @ticked.has(it.code)}
            />
            <span class="code">{it.code}</span>
          </label>
          if it.problem is some(problem) { <small class="muted">{problem}</small> }
        </li>
      }
    </ul>
  </fieldset>
}
