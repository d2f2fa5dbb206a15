// The match that this page is playing, and how it stays the same as the one that the browser keeps.
import browser
import ./kept { Kept }
import ./swing

// Only `read` and `change` set this.
pub var current = kept.fresh

// The kept match as this page last read it or wrote it. Any other text there is another page's.
var known_text: Text? = none

// It's true as the page loads, and again once the page finds that it has fallen behind. The kept
// match is then opened before the next event, which drops whatever the page was doing.
pub var has_to_open = true

// A browser that keeps nothing has no match to be behind.
fn is_behind() -> Bool {
  claim last Storage.get(:local, _) returned found
    and result == (found is not none and found != @known_text)

  stored = kept.stored_text()
  stored is not none and stored != @known_text
}

pub spec fn was_behind() -> Bool { is_behind returned true }

// Returns false if what's kept can't be read, and `current` is then a fresh match.
pub fn read() -> Bool {
  claim last kept.load(text) returned found
    and text == @known_text
    and result == (found is not none)
    and identical(Kept { ..(found else kept.fresh), last_aim: @current.last_aim }, @current)

  @known_text = kept.stored_text()
  @has_to_open = false
  found = kept.load(@known_text)
  @current = found else kept.fresh

  // A swing that's found kept is as good as thrown.
  if @current.mid_swing is some(aimed) { @current.last_aim = aimed }
  found is not none
}

// Takes a step in the match and keeps it. A page that has fallen behind catches up instead, and
// its caller needn't ask which happened.
pub fn change(step: fn(edit Kept)) {
  // No page writes over a match that it hasn't seen.
  claim before kept.save(_) { last is_behind returned false }

  claim if was_behind() {
    @has_to_open and identical(@current, old @current)
  } else {
    last kept.save(saved) returned _ and identical(saved, @current)
  }

  if is_behind() {
    @has_to_open = true
    return
  }

  var next = @current
  step(edit next)
  @known_text = kept.save(next)
  @current = next
}

pub fn catch_up() {
  claim last is_behind returned behind and @has_to_open == (behind or old @has_to_open)

  if is_behind() { @has_to_open = true }
}

// This lets the next change go through even in a page that has fallen behind.
pub fn overrule_other_pages() {
  if is_behind() { _ = read() }
}

// This doesn't follow each write, since it would cut off a swing that another page is holding.
pub fn watch_for_return() {
  window.on_focus(_ => catch_up())
  window.on_pageshow(_ => catch_up())
  document.on_visibilitychange(_ => if not document.hidden { catch_up() })
}

// For a page that's moving on by itself. The player may be in the middle of a swing in another, and
// catching up would throw that as interrupted, so it's given time to end.
pub fn wait_for_swing_elsewhere() {
  var seen = @known_text
  while kept.stored_text() != seen {
    seen = kept.stored_text()
    if kept.load(seen)?.mid_swing is not none { await sleep(swing.longest) }
  }
}
