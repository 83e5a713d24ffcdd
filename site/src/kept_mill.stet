// The one mill that the browser keeps, and which tab's it is. A change by hand always replaces it,
// but the class's work only does so while no other tab has saved a different mill.
import storage
import widgets/toasts
import ./rules/classroom { Classroom }
import ./rules/presets { Preset }
import ./rules/setup { Setup }

const mill_key = "mill"

// What the page opens with if no mill is kept.
pub const first_preset = Preset.spiral

live slot = storage.slot(
  mill_key,
  Classroom.new(first_preset, 1).setup(),
  from_text: setup.read,
  to_text: setup.write,
  shows_notice: false,
)

// This follows what other tabs keep, so it's only to be read as the page opens.
pub live found = @slot.found

// Whether the browser refused this tab's latest save.
pub live is_unkept = @slot.has_failed

// Whether another tab has saved a different mill since this one opened or last saved.
pub var is_overtaken = false

// This tab's mill as of its latest change, whether or not that was kept.
var ours: Setup = @slot.value

// The slot stops hearing other tabs once a save has failed, so the text itself is watched.
var last_seen = kept_text()
live other_tabs = storage.watch(mill_key, on.outside_change: notice_other_saves())

task tell_if_unreadable {
  if @slot.is_unreadable {
    toasts.show(
      "The kept mill couldn't be read, so this is a new one.",
      kind: :warning,
      duration: 0s,
    )
  }
}

// Call this after each change by hand.
pub fn keep_change(take changed: Setup) {
  @ours = changed
  save()
}

// Call this after the class has built something.
pub fn keep_class_work(take grown: Setup) {
  // A tab that was asleep may not have heard of another's save.
  notice_other_saves()
  @ours = grown
  if not @is_overtaken { save() }
}

fn save() {
  @slot.set(@ours)
  if not @slot.has_failed { (@last_seen, @is_overtaken) = (kept_text(), false) }
}

fn notice_other_saves() {
  text = kept_text()
  if text == @last_seen { return }
  @is_overtaken = text is some(saved) and (@is_overtaken or setup.read(saved) != @ours)
  @last_seen = text
}

fn kept_text() -> Text? { Storage.get(:local, mill_key) }
