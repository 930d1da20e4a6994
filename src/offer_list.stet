// What the dialogs for exchanges and for runs share. Each draws these parts from top to bottom: the
// offers, the details of the one that's selected, and the keys.
import extra/term_ui as ui
import ./plan { Plan }
import ./preview { Change, Preview }
import ./styles

pub const shown_offers = 5
const max_scroll_rows = 4

pub type OfferList<T: Change> {
  offers: List<T>,
  pub readonly refusals: List<Text>,  // why there aren't other offers
  selected: Size = 0,
  preview: Frozen<Preview>? = none,  // of the selected offer
}

pub fn OfferList.new(
  plan: Plan,
  take offers: List<T>,
  take refusals: List<Text> = [],
) -> OfferList<T> {
  var list = OfferList<T> { offers, refusals }
  if not list.is_empty() { list.select(plan, 0) }
  list
}

pub fn OfferList.is_empty(self) -> Bool { @offers.is_empty() }

pub fn OfferList.selected_offer(self) -> read T? { @offers.get(@selected) }

fn OfferList.select(edit self, plan: Plan, at: Size) {
  @selected = at
  @preview = Frozen.of(@offers[at].preview(plan))
}

// Without the focus, which a text input may need, the arrows still move the selection.
pub fn OfferList.show_offers(edit self, plan: Plan, takes_focus: Bool, describe: fn(T) -> Text) {
  height: ui.Length = :at_most(shown_offers)
  selected = ui.list("offers", @offers.size, @selected, takes_focus, height: height, at => {
    ui.text(describe(@offers[at]))
  })

  if selected != @selected { @select(plan, selected) }
}

// Shows the preview and then the refusals. They go back to the top when another offer is selected,
// or when `typed` changes.
pub fn OfferList.show_details(self, typed: Str = "", show_preview: fn(T, Preview)) {
  ui.separator()
  scroll("details {@selected} {typed}", () => {
    if @preview is some(after) {
      show_preview(@offers[@selected], after.value)
      if not @refusals.is_empty() { ui.separator() }
    }

    for refusal in @refusals { ui.text(refusal, style: styles.muted) }
  })
}

// A preview and the refusals can be of any length, so they wrap, and PgUp and PgDn scroll them.
// Under a new name, they start at the top.
fn scroll(name: Str, lines: fn()) {
  // With the default height, a short terminal would leave this no row at all.
  ui.with_size(height: :auto, (_, rows_in_view) => {
    step = min(rows_in_view, max_scroll_rows)
    ui.intercept_keys(event => {
      match event {
        :key(:page_up, :plain) => ui.scroll_by(name, -step)
        :key(:page_down, :plain) => ui.scroll_by(name, step)
        else => return false
      }

      true
    })

    ui.scroll(name, takes_focus: false, lines)
  })
}

// `action` is the word for what Enter does.
pub fn OfferList.show_keys(self, action: Str) {
  keys = if @is_empty() { "Esc close" } else { "Enter {action}  ↑↓ pick  Esc cancel" }
  ui.label("{keys}  PgUp PgDn scroll", style: styles.muted)
}
