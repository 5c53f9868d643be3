// The form as a sighted person would have seen it, in SVG.
import ../rules/barriers { Barrier }
import ../rules/exposure { visible_label }
import ../rules/form { Form }
import ../rules/parts { Part }
import ./layout { Area, area_of, sheet_height, sheet_width }

pub view FormDrawing(form: Form, planted: List<Barrier>) {
  <g class="form">
    <rect class="sheet" width={sheet_width} height={sheet_height}/>
    <rect class="banner" width={sheet_width} height="52"/>
    <text class="company" x="40" y="26">"Larkspur & Finch"</text>
    for part in Part.all.filter(part => form.shows(part)) {
      <g
        class="part"
        data-part={part.name}
        class.on={form.is_on(part)}
        class.invalid={form.visible_error(part) is not none}
      >
        <PartDrawing form={form} part={part} label={visible_label(planted, part)}/>
      </g>
    }
  </g>
}

view PartDrawing(form: Form, part: Part, label: Str) {
  live area = area_of(part)
  live error = form.visible_error(part) else ""

  match part.role {
    :heading(1) => <text class="title" x={@area.x} y={@area.middle()}>{label}</text>
    :heading(_) => {
      <rect class="rule" x={@area.x} y={@area.y - 12} width={sheet_width - 2 * @area.x} height="1"/>
      <text class="heading" x={@area.x} y={@area.middle()}>{label}</text>
    }
    :text => <text class.hint={part != :introduction} x={@area.x} y={@area.middle()}>{label}</text>
    :link => <Plate class="underlined" area={@area} label={label}/>
    :text_field => <Field area={@area} label={label} answer={form.answer(part)} error={@error}/>
    :combo_box => <Field
      area={@area}
      label={label}
      answer={form.answer(part)}
      error={@error}
      cue="▾"
    />
    :file_button => <Field
      area={@area}
      label={label}
      answer={form.answer(part)}
      error={@error}
      cue="Browse…"
    />
    :checkbox => <Checkbox area={@area} label={label} error={@error}/>
    :toggle_button => <Plate class="toggle" area={@area} label={label}/>
    :button => <Plate class="send" area={@area} label={label}/>
    :alert => <Plate class="confirmation" area={@area} label={label}/>
  }
}

view Field(area: Area, label: Str, answer: Str, error: Str, cue: Str = "") {
  <text class="label" x={area.x} y={area.y - 13}>"{label} *"</text>
  <text class="error" x={area.right() - 14} y={area.y - 13} text-anchor="end">{error}</text>
  <rect class="box" x={area.x} y={area.y} width={area.width} height={area.height} rx="6"/>

  // The inner drawing cuts a long answer off at the edge of its box.
  <svg x={area.x + 12} y={area.y} width={area.width - 24} height={area.height}>
    <text class="answer" y={area.height / 2}>{answer}</text>
  </svg>
  <text class="hint" x={area.right() - 18} y={area.middle()} text-anchor="end">{cue}</text>
}

view Checkbox(area: Area, label: Str, error: Str) {
  <rect class="box tickbox" x={area.x} y={area.y} width={area.height} height={area.height} rx="4"/>
  <path class="tick" d="M {area.x + 5} {area.middle()} l 4 5 l 8 -10"/>
  <text class="label" x={area.x + 32} y={area.middle()}>"{label} *"</text>
  <text class="error" x={area.right() + 24} y={area.middle()}>{error}</text>
}

view Plate(area: Area, label: Str, ...g) {
  <g ...>
    <rect x={area.x} y={area.y} width={area.width} height={area.height} rx="8"/>
    <text x={area.x + area.width / 2} y={area.middle()} text-anchor="middle">{label}</text>
  </g>
}
