// Gives a drawn notice a real date, and takes out any words that aren't the server's own.
fn Notice.made_plain(self) -> Notice {
  match self {
    :window(code, window) => {
      from = window.from.floor_mod(100_000_000)
      :window(code, Span { from, until: from + 10 })
    }
    :not_free(opens) => :not_free(opens.floor_mod(100_000_000))
    :said(_) => :said("Hello")
    :connected(_) => :connected("ann")
    :welcome(_) => :welcome("ann")
    else => self
  }
}

test "whatever the server says about CANCEL, it warns of what that costs" (notices: List<Notice>) {
  for notice in notices {
    (_, sentences) = notice.made_plain().line(Zone.new_utc()).cut_text(" -- ")
    if sentences is some(text) and text.contains("CANCEL") {
      expect text.contains("CANCEL ends the call and gives up your place")
    }
  }
}
