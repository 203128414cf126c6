// The fields of a result, which say what an amount would cost before it's saved.
import editing { Draft }
import ../../share/figures { Tonnes }
import ../../share/wording { tonnes }
import ../../src/results { Finding }
import ./layout { Field }

pub view FindingFields(reported: Tonnes, note_label: Str, edit finding: Draft<Finding>) {
  <div class="finding-fields">
    <Field
      label="Supported tonnes"
      value={edit @finding.supported}
      inputmode="numeric"
      required
      autocomplete="off"
    />
    <div><label>{note_label} <textarea rows="1" value={edit @finding.note}></textarea></label></div>
  </div>
  if @finding.supported.value() is some(supported) {
    <output class={if supported == reported { "success" } else { "danger" }}>
      {cost(reported, supported)}
    </output>
  }
}

fn cost(reported: Tonnes, supported: Tonnes) -> Text {
  if supported == reported { return "That agrees with the report." }
  direction = if reported > supported { "overstates" } else { "understates" }
  "The report {direction} this by {tonnes((reported - supported).abs())}, which comes out of the allowance."
}
