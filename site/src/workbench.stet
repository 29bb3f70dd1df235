// The designer with its search beside it, as on the desk and when applying or revising.
import ../../share/comparing { Features }
import ../../share/design { Design }
import ./designer { Designer }
import ./findings_views { PinnedVerdict, SimilarArms, TooClose, Verdict }
import ./lookup { Lookup }
import ./suggestion_views { SuggestedDesigns }

// The `preface` goes above the verdict, the `actions` in it, and `children` below the suggestions.
pub view Workbench(
  lookup: Lookup,
  on.change: Design,
  on.keep: Features,
  preface: view() = view() {},
  actions: view() = view() {},
  children: view() = view() {},
  ...div,
) {
  <div class="workbench">
    <Designer
      design={lookup.design}
      kept={lookup.kept}
      on.change={on.change(value)}
      on.keep={on.keep(value)}
    >
      if lookup.last is some(last) {
        <PinnedVerdict findings={last} is_searching={lookup.is_searching()}/>
      }
    </Designer>
    <div class="stack" ...>
      preface()
      if lookup.last is some(last) {
        <Verdict findings={last} is_searching={lookup.is_searching()}>actions()</Verdict>
      }
      if lookup.findings() is some(findings) and lookup.is_too_close() {
        <TooClose findings={findings}/>
        if lookup.has_own_suggestions() {
          <SuggestedDesigns findings={findings} on.choose={on.change(value)}/>
        } else {
          <p class="muted">"Looking for suggestions…"</p>
        }
      }
      children()
      if lookup.findings() is some(findings) { <SimilarArms findings={findings}/> }
    </div>
  </div>
}
