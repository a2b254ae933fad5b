// A drawn minute is made into one that a calendar has.
fn Notice.in_real_time(self) -> Notice {
  match self {
    :window(code, window) => {
      from = window.from.floor_mod(100_000_000)
      :window(code, Span { from, until: from + 10 })
    }
    :not_free(opens) => :not_free(opens.floor_mod(100_000_000))
    else => self
  }
}

test "whatever the server says about CANCEL, it warns of what that costs" (notices: List<Notice>) {
  for notice in notices {
    (_, sentences) = notice.in_real_time().line(Zone.new_utc()).cut_text(" -- ")
    if notice is not :said(_) and sentences is some(text) and text.contains("CANCEL") {
      expect text.contains("CANCEL ends the call and gives up your place")
    }
  }
}
