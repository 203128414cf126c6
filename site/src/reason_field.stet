// The field in which a lead says why, for every dialog that asks.
import ./layout { Field }

// Add `required` unless the reason may be left out, and `autofocus` if it's the only field.
pub view ReasonField(hint: Str = "This goes in the history.", ...Field) {
  <Field label="Reason" hint={hint} name="reason" autocomplete="off" .../>
}
