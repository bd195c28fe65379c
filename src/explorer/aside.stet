// Sets readings aside by eye, and puts them back.
part of explorer

pub fn Explorer.toggle_mark(edit self) {
  @mark = if @mark is none { @record.times[@near()] } else { none }
}

// Sets aside the sample that's nearest to the cursor, and all from there to any mark, unless that
// would leave fewer than two. Returns false if it would.
pub fn Explorer.set_aside(edit self) -> Bool {
  claim if result {
    @stretches_by_eye.size > 0
      and @stretches_by_eye[..@stretches_by_eye.size - 1] == old @stretches_by_eye
      and @mark is none
  } else {
    identical(self, old self)
  }

  claim keeps_place(old self, self)

  near = @record.times[@near()]
  far = @mark else near
  stretches = @stretches_by_eye + [Stretch { from: min(near, far), to: max(near, far) }]
  record = @loaded.without(stretches) else return false
  @count_again(stretches, record)
  @mark = none
  true
}

// Puts back what was last set aside by eye, if anything is.
pub fn Explorer.undo(edit self) {
  claim @stretches_by_eye == (old @stretches_by_eye)[..max((old @stretches_by_eye).size - 1, 0)]
  claim keeps_place(old self, self)

  if @stretches_by_eye.is_empty() { return }
  stretches = copy @stretches_by_eye[..@stretches_by_eye.size - 1]
  record = @loaded.without(stretches) else panic("these left enough readings before")
  @count_again(stretches, record)
}

// The selected cycle stays selected, if one with the same ends is listed.
fn Explorer.count_again(edit self, take stretches: List<Stretch>, take record: Recording) {
  proved require recording.is_rest_of(record, @loaded.value, stretches)
    and stretches != @stretches_by_eye
  claim @window.first == @record.times[0] and @window.last == @record.times[@record.times.size - 1]
  claim keeps_place(old self, self)

  ranked = ranking.rank(record.temperatures, @joint.value)
  (@survey, @selected) =
    list_again(record, ranked, @joint.value, @survey.threshold, @selected_ends())
  @window = Window.like(@window, record.times)
  @ranked = Frozen.of(ranked)
  @record = Frozen.of(record)
  @stretches_by_eye = stretches
}

spec fn keeps_place(before: Explorer, after: Explorer) -> Bool {
  after.survey.threshold == before.survey.threshold
    and window.stays(before.window, after.window)
    and keeps_selection(before, after)
}

spec fn keeps_selection(before: Explorer, after: Explorer) -> Bool {
  chosen = before.selection() else return after.selected == 0
  wanted = ends(before.record.value, chosen.cycle)
  if after.survey.listed.any(item => ends(after.record.value, item.cycle) == wanted) {
    ends(after.record.value, after.survey.listed[after.selected].cycle) == wanted
  } else {
    after.selected == 0
  }
}
