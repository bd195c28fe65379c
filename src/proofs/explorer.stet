// Claims that compare two explorers.
part of explorer

// The bins' width makes no difference to the cycles, their order or the wear.
pub proof fn bins_change_no_cycle(
  record: Recording,
  joint: LifeTable,
  threshold: Swing,
  width: Width,
) {
  claim if Explorer.new(record, joint, threshold, width) returns binned
      and Explorer.new(record, joint, threshold) returns plain {
    identical(binned.survey.listed, plain.survey.listed)
      and identical(binned.survey.wear, plain.survey.wear)
  }
}

// It makes no difference what else was set aside and then undone, or how wide the bins are.
pub proof fn only_what_is_in_force_counts(a: Explorer, b: Explorer) {
  require identical(a.loaded, b.loaded) and identical(a.joint, b.joint)
  require a.stretches_by_eye == b.stretches_by_eye and a.survey.threshold == b.survey.threshold
  claim identical(a.survey.listed, b.survey.listed) and identical(a.survey.wear, b.survey.wear)
}
