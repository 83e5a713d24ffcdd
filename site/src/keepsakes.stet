// What the browser keeps for trials: each set basket's best, and your own list. Each has a key of
// its own, so damage to one costs nothing else, and saving one never replaces another.
import storage
import widgets/toasts
import ./rules/baskets { Basket }
import ./rules/best { Best, Standing }

helper keeper(basket: Basket) {
  live key = "best/{basket.name}"

  // This only reads, since a slot whose own save has failed stops hearing other tabs.
  live slot = storage.slot<Best?>(
    @key,
    none,
    from_text: text => some(try best.read(text, basket)),
    to_text: kept => kept.map(best.write) else "",
    shows_notice: false,
  )

  // This tab's best, if the browser wouldn't save it.
  var unsaved: Best? = none

  pub live value = best.better_of(@slot.value, @unsaved)

  // Whether this tab's best is better than the one that's kept.
  pub live is_unkept = @value != @slot.value

  // It's compared with this tab's best, and with the newest that any tab has saved.
  pub fn offer(entry: Best) -> Standing {
    @slot.read_again()
    var leader = @value
    standing = best.offer(edit leader, entry)
    is_kept = leader == @slot.value or Storage.set(:local, @key, leader.map(best.write))
    @unsaved = if is_kept { none } else { leader }
    standing
  }

  task drop_if_damaged {
    run while @slot.is_unreadable

    notice = "The best for “{basket.title}” couldn't be read, so it has been dropped."
    toasts.show(notice, kind: :warning, duration: 0s)
    _ = Storage.set(:local, @key, none)
  }
}

live first_hundred = keeper(:first_hundred)
live needles = keeper(:needles)
live top_hundred = keeper(:top_hundred)

pub fn best_for(basket: Basket) -> Best? {
  match basket {
    :first_hundred => @first_hundred.value
    :needles => @needles.value
    :top_hundred => @top_hundred.value
  }
}

pub fn is_unkept(basket: Basket) -> Bool {
  match basket {
    :first_hundred => @first_hundred.is_unkept
    :needles => @needles.is_unkept
    :top_hundred => @top_hundred.is_unkept
  }
}

pub fn offer(basket: Basket, entry: Best) -> Standing {
  match basket {
    :first_hundred => @first_hundred.offer(entry)
    :needles => @needles.offer(entry)
    :top_hundred => @top_hundred.offer(entry)
  }
}

// It's kept just as it's typed, mistakes and all.
live list = storage.slot<Text>(
  "list",
  "",
  from_text: text => text,
  to_text: text => text,
  shows_notice: false,
)

pub live typed_list = @list.value
pub live is_list_unkept = @list.has_failed

pub fn set_list(typed: Str) { @list.set(typed) }
