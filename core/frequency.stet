// Learns the chance that something happens in a period, in a way that suits rare bursts.

pub type Frequency {
  // The share of recent periods in which it happened. This jumps at each burst and fades until the
  // next, so a band that followed it would give up its stock just before that was needed.
  pub readonly recent: F64,
  // The chance, as that stood when it last happened.
  settled: F64 = 0.0,
  // The periods for which it has been overdue. It's negative until then.
  overdue: F64 = 0.0,
}

// Something is forgotten when its chance is under this part of one period's weight.
const negligible = 1e-6

pub fn Frequency.new(recent: F64 = 0.0) -> Frequency { Frequency { recent } }

// Learns from one period, which counts for `weight` of all that's known.
pub fn Frequency.add(edit self, has_happened: Bool, weight: F64, memory: Int) {
  @recent *= 1.0 - weight
  @overdue += 1.0
  if not has_happened { return }

  // A period that's one memory old still has over a third of its weight. What has happened twice in
  // about that time is expected again, and anything else may have been a freak.
  is_repeat = @recent > weight / 3.0
  @overdue = if is_repeat { -F64(memory) } else { 0.0 }

  // The middle of the share's jump is a fairer estimate than its top.
  @recent += weight
  @settled = @recent - weight * (1.0 - @recent) / 2.0
}

// Once it's overdue, the chance is cut by the odds against so long a wait. So frequent things that
// stop are soon forgotten, and rare ones are given longer.
pub fn Frequency.chance(self) -> F64 {
  if @overdue <= 0.0 { @settled } else { @settled * (-@settled * @overdue).exp() }
}

pub fn Frequency.is_remembered(self, weight: F64) -> Bool { @chance() >= negligible * weight }
