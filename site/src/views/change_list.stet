import icons { Icon }
import ../rules/advice { Advice, no_advice }
import ../rules/changes { Change }
import ./marks { Symbol }

// How one dish's marks have changed, and any suggestion that's new or no longer works.
pub view ChangeList(changes: [Change]) {
  <ul class="changes">
    for change in changes key change.after.allergen {
      after = change.after
      <li class={after.finding.mark().name}>
        <b>{after.allergen.title}</b>
        " "
        if change.before?.finding.title() == after.finding.title() {
          <span>"still "</span>
        } else if change.before is some(before) {
          <Symbol mark={before.finding.mark()}/>
          <span class="sr-only">"was {before.finding.title().lower_ascii()}, "</span>
          <Icon name={icons.arrow_right}/>
        }
        <Symbol mark={after.finding.mark()}/>
        <span>{after.finding.title().lower_ascii()}</span>
        <NoteNews
          was={change.before?.advice() else no_advice}
          now={after.advice()}
          is_absent={after.finding.mark() == :absent}
        />
      </li>
    }
  </ul>
}

// A note that has gone is only news if the allergen is still there.
view NoteNews(was: Advice, now: Advice, is_absent: Bool) {
  if was == now { return }

  // Notes with a swap are given in full, since they may differ only in what a stand-in brings.
  if was.has_swaps() or now.has_swaps() {
    if not was.is_empty() { <small class="note">"Old note: {was.text()}"</small> }
    if not now.is_empty() {
      <small class="note">"New note: {now.text()}"</small>
    } else if not is_absent {
      <small class="note">"No change to the order removes it now."</small>
    }
  } else if not now.is_empty() {
    " " <small>"({now.request()})"</small>
  } else if not is_absent {
    " " <small>"(leaving off {was.without} no longer removes it)"</small>
  }
}
