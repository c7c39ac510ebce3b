// The field for the most to pay. It's drawn both beside the lists and in the filters' sheet, and
// the two share these vars.
import unicode
import widgets/toasts
import ../finder
import ../rules/amounts { read_dollars }
import ../rules/filters { Filters }

var typed = written(finder.filters.budget)
var last_seen = finder.filters.budget

// The limit when the field got the focus, which stands while her text isn't understood.
var limit_before = finder.filters.budget

// Whether she left the field with such text.
var was_misread = false

live is_blank = unicode.trim(@typed).is_empty()

// A link can bring a limit that she couldn't type, such as -5, which is no slip of hers.
live is_understood =
  @is_blank or read_dollars(@typed) is not none or @typed == written(@limit_before)

task follow_the_filter {
  restart on finder.filters.budget

  // A change that this field made mustn't overwrite what's being typed.
  if @last_seen == finder.filters.budget { return }
  (@last_seen, @limit_before) = (finder.filters.budget, finder.filters.budget)
  show_the_limit()
}

pub view BudgetField() {
  <div class="budget" class.misread={@was_misread}>
    <label>
      <span>"Most to pay, in $"</span>
      <input
        inputmode="numeric"
        placeholder="any"
        aria-invalid={not @is_understood}
        value={edit @typed}
        on.focus={@limit_before = finder.filters.budget}
        on.input={apply()}
        on.blur={show_the_limit(with_message: not @is_understood)}
      />
    </label>
    if @was_misread { <p role="alert">"Your text wasn't understood."</p> }
  </div>
}

// Closing the sheet takes the field away, and its message too, so a notice stands in for that.
pub fn put_away() {
  if @was_misread or not @is_understood {
    toasts.show("Your text wasn't understood, so the most to pay hasn't changed.", kind: :warning)
  }

  show_the_limit()
}

fn apply() {
  budget = if @is_blank { none } else { read_dollars(@typed) else @limit_before }
  (@last_seen, @was_misread) = (budget, false)
  finder.filter_by(Filters { ..finder.filters, budget })
}

fn show_the_limit(with_message: Bool = false) {
  (@typed, @was_misread) = (written(finder.filters.budget), with_message)
}

fn written(limit: Int?) -> Text {
  if limit is some(most) { "{most}" } else { "" }
}
