// Lowers and raises the noise threshold.
part of explorer

// The threshold steps through these, and the one that the command line gave.
const fixed_steps: [Swing] = [
  0, 0.01, 0.02, 0.05, 0.1, 0.2, 0.3, 0.5, 1, 2, 3, 5, 10, 20, 30, 50, 100,
]

fn Explorer.threshold_steps(self) -> List<Swing> { fixed_steps + [@given_threshold] }

spec fn is_step(app: Explorer, threshold: Swing) -> Bool {
  threshold == app.given_threshold or fixed_steps.has(threshold)
}

pub fn Explorer.raise_threshold(edit self) {
  // It goes to the next step up, if there is one.
  claim @survey.threshold >= old @survey.threshold
  claim every step: Swing {
    if is_step(self, step) and step > old @survey.threshold {
      old @survey.threshold < @survey.threshold <= step
    }
  }

  if @threshold_steps().filter(step => step > @survey.threshold).min() is some(next) {
    @set_threshold(next)
  }
}

pub fn Explorer.lower_threshold(edit self) {
  // It goes to the next step down, if there is one.
  claim @survey.threshold <= old @survey.threshold
  claim every step: Swing {
    if is_step(self, step) and step < old @survey.threshold {
      step <= @survey.threshold < old @survey.threshold
    }
  }

  if @threshold_steps().filter(step => step < @survey.threshold).max() is some(next) {
    @set_threshold(next)
  }
}

// The selected cycle stays selected, unless it's now noise. Then the list goes back to its top.
fn Explorer.set_threshold(edit self, threshold: Swing) {
  proved require is_step(self, threshold)
  claim @survey.threshold == threshold and @window == old @window
  claim if (old self).selection() is some(chosen) {
    if chosen.cycle.swing >= threshold {
      @selection()?.cycle == chosen.cycle
    } else {
      @selected == 0
    }
  }

  proof ranking.no_two_start_together(@record.temperatures, @ranked.value)
  (@survey, @selected) =
    list_again(@record.value, @ranked.value, @joint.value, threshold, @selected_ends())
}
