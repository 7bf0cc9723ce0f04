// Says whether the citations are ready to hand in, and leads to each thing that isn't.
import widgets/floating
import widgets/menus
import ../desk
import ../rules/draft { Draft }
import ../rules/problems { Problem }
import ./source_form { add_source, edit_source }
import ./tour

pub view Checklist() {
  if not desk.problems.is_empty() {
    <menus.Popover
      class="ghost small"
      popup_label="Things to check"
      placement={floating.Placement { align: :end }}
    >
      view label() {
        <span class="status warning">
          "{desk.problems.size.with_noun("thing", "things")} to check"
        </span>
      }
      for problem in desk.problems key problem.describe() {
        <button class="ghost problem" on.click={attend_to(problem)}>{problem.describe()}</button>
      }
    </menus.Popover>
  } else if not desk.citations.is_empty() {
    <span class="status success">"Nothing missing"</span>
  }
}

fn attend_to(problem: Problem) {
  menus.close_popover()
  match problem {
    :unknown_key(key) => add_source(Draft { key })
    :missing(key, details) => edit_source(key, details[0])
    :typed_twice(key, _) => edit_source(key)
    :name_kept(kept) => tour.visit(kept.key)
  }
}
