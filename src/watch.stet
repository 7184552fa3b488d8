// Decides when a full machine should be reset. A cost is the coded size of one window, in bytes.
must not panic

pub type Watch {
  pub readonly window: Size,
  // the lowest cost since the machine filled, counting the window that filled it
  pub readonly best: Size?,
}

pub fn Watch.new(window: Size) -> Watch {
  claim result.best is none and result.window == window

  Watch { window, best: none }
}

// Records the latest window's cost, and returns whether to reset the machine.
pub fn Watch.calls_for_reset(edit self, cost: Size, is_full: Bool) -> Bool {
  // The rule: the cost is over a quarter above the best, and by over an eighth of a bit per byte.
  claim result
    == (is_full
      and old @best is some(best)
      and 4 * cost > 5 * best
      and 64 * (cost - best) > @window)

  // The harm: a machine is never thrown away while it has room, or does as well as it ever has.
  claim if result { is_full and old @best is some(best) and cost > best }

  // A machine is only compared with itself, since it filled.
  claim @best == if is_full and not result { min(cost, old @best else cost) } else { none }
  claim @window == old @window

  best = @best else cost

  // The second test keeps a few bytes of jitter on very predictable data from counting.
  has_worsened = cost - best > best / 4 and cost - best > @window / 64
  @best = if is_full and not has_worsened { min(cost, best) } else { none }
  is_full and has_worsened
}
