// Stet's page quotes unsaved typing in a notice, which follows a head from screen to screen, even
// to one that's projected. A notice doesn't say where its text was typed. So once a page has been
// at a key's screen, every such notice is replaced by a warning that quotes nothing.
import notices { Notice, Notices }
import router
import widgets/toasts

const warning = "What you typed may not have been saved. Please check."

var has_been_at_key = false

// This goes by the address, since typing can be quoted even if that screen is refused.
task watch_for_key {
  run while router.segments() is ["meetings", _, "edit", ..]

  @has_been_at_key = true
}

fn may_show_key(notice: Notice) -> Bool {
  @has_been_at_key and notice.is_status and not notice.quote.is_empty()
}

pub view UnquotedNotices() {
  live unsafe = notices.all.filter(notice => may_show_key(notice))

  task replace {
    restart on @unsafe

    for notice in @unsafe { notice.choose(:dismiss) }
    if not @unsafe.is_empty() { toasts.show(warning, kind: :warning, duration: 0s) }
  }

  // This takes such a notice until it's dismissed, or Stet would draw it for a moment. Any other
  // gets no text here, and so is shown in the usual way.
  <Notices status class="sr-only">
    view show(notice) {
      if may_show_key(notice) { {warning} }
    }
  </Notices>
}
