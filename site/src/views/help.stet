// A reminder of what can be typed in an essay.
import icons { Icon }
import widgets/floating
import widgets/menus

const examples: [(Str, Str)] = [
  ("[@key]", "A citation"),
  ("[@key, 12-14]", "With pages"),
  ("[see @one; @two]", "Several sources"),
  ("@key argues", "The author, in your sentence"),
  ("@key [12] argues", "The same, with a page"),
  ("Ng says [-@key, 12]", "No name, in author–date"),
  ("^[A remark.]", "A note of your own"),
  ("# Title", "The essay’s title"),
  ("## Heading", "A heading"),
  ("> Quotation", "A long quotation"),
  ("*italic* **bold**", "Emphasis"),
  (`\@`, "An @ that isn’t a key"),
]

pub view Help() {
  <menus.Popover
    class="ghost icon small"
    aria-label="How to write"
    popup_label="How to write"
    popup_class="help"
    placement={floating.Placement { align: :end }}
  >
    view label() { <Icon name={icons.circle_question_mark}/> }
    <dl>
      for (typed, meaning) in examples key typed {
        <dt><code>{typed}</code></dt>
        <dd>{meaning}</dd>
      }
    </dl>
    <p class="muted">"Your work is saved in this browser as you type, and is sent nowhere."</p>
  </menus.Popover>
}
