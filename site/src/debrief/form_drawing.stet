// The form as a sighted person would have seen it, in SVG.
import ../rules/barriers { Barrier }
import ../rules/exposure { visible_label }
import ../rules/form { Form }
import ../rules/parts { Part }
import ./layout { Area, area_of, sheet_height, sheet_width }

// The children are drawn over the form's shapes and under its words, so that they hide none.
pub view FormDrawing(form: Form, planted: List<Barrier>, children: view()) {
  live parts = Part.all.filter(part => form.shows(part))

  <g class="form">
    <rect class="sheet" width={sheet_width} height={sheet_height}/>
    <rect class="banner" width={sheet_width} height="52"/>
    <text class="company" x="40" y="26">"Larkspur & Finch"</text>
    for part in @parts {
      <PartLayer form={form} part={part}><Shape part={part} area={area_of(part)}/></PartLayer>
    }
    children()
    <g class="words">
      for part in @parts {
        <PartLayer form={form} part={part}>
          <Words form={form} part={part} label={visible_label(planted, part)}/>
        </PartLayer>
      }
    </g>
  </g>
}

view PartLayer(form: Form, part: Part, children: view()) {
  <g
    class="part"
    data-part={part.name}
    class.on={form.is_on(part)}
    class.invalid={form.visible_error(part) is not none}
    class.underlined={part.role == :link}
    class.toggle={part.role == :toggle_button}
    class.send={part.role == :button}
    class.confirmation={part.role == :alert}
  >
    children()
  </g>
}

view Shape(part: Part, area: Area) {
  match part.role {
    :heading(1) | :text => {}
    :heading(_) => <rect
      class="rule"
      x={area.x}
      y={area.y - 12}
      width={sheet_width - 2 * area.x}
      height="1"
    />
    :text_field | :combo_box | :file_button => <rect
      class="box"
      x={area.x}
      y={area.y}
      width={area.width}
      height={area.height}
      rx="6"
    />
    :checkbox => {
      <rect
        class="box tickbox"
        x={area.x}
        y={area.y}
        width={area.height}
        height={area.height}
        rx="4"
      />
      <path class="tick" d="M {area.x + 5} {area.middle()} l 4 5 l 8 -10"/>
    }
    :link | :toggle_button | :button | :alert => <rect
      x={area.x}
      y={area.y}
      width={area.width}
      height={area.height}
      rx="8"
    />
  }
}

view Words(form: Form, part: Part, label: Str) {
  live area = area_of(part)
  live error = form.visible_error(part) else ""

  match part.role {
    :heading(1) => <text class="title" x={@area.x} y={@area.middle()}>{label}</text>
    :heading(_) => <text class="heading" x={@area.x} y={@area.middle()}>{label}</text>
    :text => <text class.hint={part != :introduction} x={@area.x} y={@area.middle()}>{label}</text>
    :text_field => <Field area={@area} label={label} answer={form.answer(part)} error={@error}/>
    :combo_box => <Field
      area={@area}
      label={label}
      answer={form.answer(part)}
      error={@error}
      cue="▾"
    />
    :file_button => <Field
      area={@area}
      label={label}
      answer={form.answer(part)}
      error={@error}
      cue="Browse…"
    />
    :checkbox => {
      <text class="label" x={@area.x + 32} y={@area.middle()}>"{label} *"</text>
      <text class="error" x={@area.right() + 24} y={@area.middle()}>{@error}</text>
    }
    :link | :toggle_button | :button | :alert => {
      if part.role == :link {
        <rect x={@area.x + 12} y={@area.y + 4} width={@area.width - 24} height={@area.height - 7}/>
      }
      <text x={@area.x + @area.width / 2} y={@area.middle()} text-anchor="middle">{label}</text>
    }
  }
}

view Field(area: Area, label: Str, answer: Str, error: Str, cue: Str = "") {
  <text class="label" x={area.x} y={area.y - 13}>"{label} *"</text>
  <text class="error" x={area.right() - 14} y={area.y - 13} text-anchor="end">{error}</text>

  // The inner drawing cuts a long answer off at the edge of its box.
  <svg x={area.x + 12} y={area.y} width={area.width - 24} height={area.height}>
    <text class="answer" y={area.height / 2}>{answer}</text>
  </svg>
  <text class="hint cue" x={area.right() - 18} y={area.middle()} text-anchor="end">{cue}</text>
}
