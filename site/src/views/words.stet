import ../rules/draft { Draft }
import ../rules/rich { Flaw, Span }
import ./source_form { add_source, edit_source }

pub view Words(spans: [Span]) {
  for at, span in spans key at { <Word span={span}/> }
}

// The same, but whatever is underlined can be clicked to put it right.
pub view FixableWords(spans: [Span]) {
  for at, span in spans key at {
    if span.flaw is some(flaw) {
      <button
        class="plain fix"
        data-tip={remedy(flaw)}
        on.click={
          event.stop_propagation()
          fix(flaw)
        }
      >
        <Word span={span}/>
      </button>
    } else {
      <Word span={span}/>
    }
  }
}

view Word(span: Span) {
  <span class.italic={span.is_italic} class.bold={span.is_bold} class.flaw={span.flaw is not none}>
    {span.text}
  </span>
}

fn remedy(flaw: Flaw) -> Text {
  match flaw {
    :missing(_, detail) => "Add the {detail.label.lower_ascii()}"
    :unknown(_) => "No source has this key. Add one"
  }
}

fn fix(flaw: Flaw) {
  match flaw {
    :missing(key, detail) => edit_source(key, detail)
    :unknown(key) => add_source(Draft { key })
  }
}
