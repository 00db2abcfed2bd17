import icons { Icon }
import ../rules/changes { Change }
import ../rules/menu { Entry }
import ./marks { Symbol }

// How one dish's marks have changed, and any suggestion that's new or no longer works.
pub view ChangeList(changes: [Change]) {
  <ul class="changes">
    for change in changes key change.after.allergen {
      after = change.after
      <li class={after.finding.mark().name}>
        <b>{after.allergen.title}</b>
        " "
        if change.before?.finding.title() == after.finding.title() {
          <span>"still "</span>
        } else if change.before is some(before) {
          <Symbol mark={before.finding.mark()}/>
          <span class="sr-only">"was {before.finding.title().lower_ascii()}, "</span>
          <Icon name={icons.arrow_right}/>
        }
        <Symbol mark={after.finding.mark()}/>
        <span>{after.finding.title().lower_ascii()}</span>
        if not after.swaps.is_empty()
            or (change.before is some(before) and not before.swaps.is_empty()) {
          <SwapNews before={change.before} after={after}/>
        } else if omission_news(change.before, after) is some(news) {
          " " <small>"({news})"</small>
        }
      </li>
    }
  </ul>
}

// Both notes are given in full, since they may differ only in what a stand-in brings.
view SwapNews(before: Entry?, after: Entry) {
  if before?.advice() == after.advice() { return }

  if before is some(earlier) and earlier.has_advice() {
    <small class="note">"Old note: {earlier.advice().text()}"</small>
  }
  if after.has_advice() {
    <small class="note">"New note: {after.advice().text()}"</small>
  } else if after.finding.mark() != :absent {
    <small class="note">"No change to the order removes it now."</small>
  }
}

fn omission_news(before: Entry?, after: Entry) -> Text? {
  earlier = before?.without else ""
  if after.without == earlier { return none }
  if not after.without.is_empty() { return "leave off {after.without}" }
  if after.finding.mark() == :absent { none } else { "leaving off {earlier} no longer removes it" }
}
