import ../rules/rich { Span }

pub view Words(spans: [Span]) {
  for at, span in spans key at {
    <span
      class.italic={span.is_italic}
      class.bold={span.is_bold}
      class.flaw={span.flaw is not none}
    >
      {span.text}
    </span>
  }
}
