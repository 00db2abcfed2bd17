import icons { Icon }
import ../rules/changes { Change }
import ../rules/menu { Entry }
import ./marks { Symbol }

// How one dish's marks have changed, and any omission that's new or no longer works.
pub view ChangeList(changes: [Change]) {
  <ul class="changes">
    for change in changes key change.after.allergen {
      after = change.after
      <li class={after.finding.mark().name}>
        <b>{after.allergen.title}</b>
        " "
        if change.before is some(before) and before.finding.title() != after.finding.title() {
          <Symbol mark={before.finding.mark()}/>
          <span class="sr-only">"was {before.finding.title().lower_ascii()}, "</span>
          <Icon name={icons.arrow_right}/>
        }
        <Symbol mark={after.finding.mark()}/>
        <span>{after.finding.title().lower_ascii()}</span>
        if omission_news(change.before, after) is some(news) { " " <small>"({news})"</small> }
      </li>
    }
  </ul>
}

fn omission_news(before: Entry?, after: Entry) -> Text? {
  earlier = before?.without else ""
  if after.without == earlier { return none }
  if not after.without.is_empty() { return "leave off {after.without}" }
  if after.finding.mark() == :absent { none } else { "leaving off {earlier} no longer removes it" }
}
