// Who is at the desk in the days ahead, minute by minute.
import ./minutes { Minute, Span }

// How far ahead the desk looks, both for forecasts and for windows.
pub const horizon_days = 21
pub const horizon_minutes = horizon_days * 24 * 60

pub data Shift { name: Text, span: Span }
pub data Rota { shifts: List<Shift>, closures: List<Span> }

// A closure overrides the shifts.
pub spec fn Rota.staff_at(self, minute: Int) -> Int {
  if @closures.any(span => span.from <= minute < span.until) { return 0 }
  @shifts.count(shift => shift.span.from <= minute < shift.span.until)
}

// Takes someone off their shifts until they're expected back.
pub fn Rota.remove_absent(edit self, name: Str, back: Minute) {
  // An absence never makes room for a window that the plan doesn't.
  claim every minute: Int { @staff_at(minute) <= (old self).staff_at(minute) }

  @shifts = @shifts.map(shift => {
    from = if shift.name == name { max(shift.span.from, back) } else { shift.span.from }
    Shift { name: shift.name, span: Span { from, until: shift.span.until } }
  })
}

pub fn Rota.names_on_duty(self, minute: Minute) -> List<Text> {
  if @closures.any(span => span.has(minute)) { return [] }
  @shifts.filter(shift => shift.span.has(minute)).map(shift => shift.name)
}

// Returns `staff_at` for each minute from `from` to the horizon.
pub fn Rota.staffing(self, from: Minute) -> List<Int> {
  claim result.size == horizon_minutes
  claim every i in 0..horizon_minutes { result[i] == @staff_at(from + i) }

  on_shift = minutes.tally(@shifts.map(shift => shift.span), from, horizon_minutes)
  closed = minutes.tally(@closures, from, horizon_minutes)
  List.filled_by(horizon_minutes, i => if closed[i] > 0 { 0 } else { on_shift[i] })
}
