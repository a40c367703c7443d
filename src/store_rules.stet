// Whether a change keeps each of the rules in `State.rules`. These look only at the rows that
// changed, so they stay cheap as the tables grow.
import ./key_meaning { customer_of, time_of }
import ./key_order
import ./meaning
import ./row_keys {
  Subject, UseKey, batch_subject, correction_key, correction_subject, use_subject,
}
import ./state { State }
import ./versions { standing_revision }

// Otherwise a new customer could take over the id, and with it the credits.
pub fn customers_stay(before: State, after: State) -> Bool {
  after.customers.all_changes(before.customers, (_, _, now) => now is not none)
}

pub fn batches_change_by_revision(before: State, after: State) -> Bool {
  after.batches.all_changes(before.batches, ((customer, id), was, _) => {
    may_change(before, after, batch_subject(customer, id), is_new_row: was is none)
  })
}

pub fn uses_change_by_revision(before: State, after: State) -> Bool {
  after.usage.all_changes(before.usage, (key, was, _) => {
    may_change(before, after, use_subject(key), is_new_row: was is none)
  })
}

// A row of `batches` or `usage` is added by an original that has no correction. Any other change
// takes a higher revision.
fn may_change(before: State, after: State, subject: Subject, is_new_row: Bool) -> Bool {
  standing = standing_revision(after, subject)
  if standing == 0 { is_new_row } else { standing > standing_revision(before, subject) }
}

pub fn originals_stay(before: State, after: State) -> Bool {
  after.corrected.all_changes(before.corrected, (subject, _, now) => {
    first = versions.original(before, subject)
    now is some(row) and (first is none or row.original == first)
  })
}

pub fn corrections_stay(before: State, after: State) -> Bool {
  after.corrections.all_old_rows(before.corrections, _ => false)
}

pub fn no_correction_is_higher(before: State, after: State) -> Bool {
  after.corrections.all_changes(before.corrections, (key, _, _) => {
    (.., revision) = key
    revision <= standing_revision(after, correction_subject(key))
  })
}

pub fn revisions_stand_as_listed(before: State, after: State) -> Bool {
  after.corrected.all_changes(before.corrected, (subject, _, _) => {
    (was, now) = (standing_revision(before, subject), standing_revision(after, subject))
    if now == was { return true }
    listed = after.corrections.get(correction_key(subject, now)) else return false
    now > was and listed.contents == versions.standing_contents(after, subject)
  })
}

pub fn checkpoints_miss_no_use(before: State, after: State) -> Bool {
  after.usage.all_changes(before.usage, ((customer, used_at, ..), _, _) => {
    is_past_checkpoints(after.checkpoints, customer, used_at)
  })
}

pub fn checkpoints_miss_no_batch(before: State, after: State) -> Bool {
  checkpoints = after.checkpoints
  after.batches.all_changes(before.batches, ((customer, _), was, now) => {
    (was is not some(gone) or is_past_checkpoints(checkpoints, customer, gone.starts_at))
      and (now is not some(new) or is_past_checkpoints(checkpoints, customer, new.starts_at))
  })
}

fn is_past_checkpoints(checkpoints: meaning.Checkpoints, customer: Str, moment: Moment) -> Bool {
  claim result == every last: UseKey {
    if checkpoints.row(last) is not none { customer_of(last) != customer or time_of(last) < moment }
  }

  proof key_order.range_ends_at_moment(customer, moment)
  checkpoints.all().under(customer).from((customer, moment)).limit(1).keys().pop() is none
}
