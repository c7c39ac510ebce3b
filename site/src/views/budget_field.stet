// The field for the most to pay. It's drawn both beside the lists and in the filters' sheet, and
// the two share one entry.
import unicode
import widgets/toasts
import ../finder
import ../rules/amounts { read_dollars }
import ../rules/filters { Filters }

data Entry {
  text: Text,
  // The limit from before she began typing, which stands while her text isn't understood.
  fallback: Int?,
  // Whether she left the field with such text, and hasn't typed since.
  shows_message: Bool = false,
}

fn Entry.showing(limit: Int?) -> Entry { Entry { text: written(limit), fallback: limit } }

fn Entry.is_blank(self) -> Bool { unicode.trim(@text).is_empty() }

fn Entry.limit(self) -> Int? {
  if @is_blank() { none } else { read_dollars(@text) else @fallback }
}

// A link can bring a limit that she couldn't type, such as -5, which is no slip of hers.
fn Entry.is_understood(self) -> Bool {
  @is_blank() or read_dollars(@text) is not none or @text == written(@fallback)
}

fn written(limit: Int?) -> Text {
  if limit is some(most) { "{most}" } else { "" }
}

var entry = Entry.showing(finder.filters.budget)

task follow_the_filter {
  restart on finder.filters.budget

  // If the entry already means this limit, she typed it, and her text mustn't be overwritten.
  if @entry.limit() != finder.filters.budget { @entry = Entry.showing(finder.filters.budget) }
}

pub view BudgetField() {
  <div class="budget" class.misread={@entry.shows_message}>
    <label>
      <span>"Most to pay, in $"</span>
      <input
        inputmode="numeric"
        placeholder="any"
        aria-invalid={not @entry.is_understood()}
        value={edit @entry.text}
        on.focus={begin_edit()}
        on.input={apply()}
        on.blur={end_edit()}
      />
    </label>
    if @entry.shows_message { <p role="alert">"Your text wasn't understood."</p> }
  </div>
}

fn begin_edit() { @entry.fallback = @entry.limit() }

fn apply() {
  @entry.shows_message = false
  finder.filter_by(Filters { ..finder.filters, budget: @entry.limit() })
}

fn end_edit() {
  @entry = Entry { ..Entry.showing(@entry.limit()), shows_message: not @entry.is_understood() }
}

// Closing the sheet takes the field away, and its message too, so a notice stands in for that.
pub fn reset_and_warn_if_misread() {
  if @entry.shows_message or not @entry.is_understood() {
    toasts.show("Your text wasn't understood, so the most to pay hasn't changed.", kind: :warning)
  }

  @entry = Entry.showing(@entry.limit())
}
