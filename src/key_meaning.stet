// How the claims speak of the keys in row_keys.stet, so that none has to count positions. None of
// this runs. It's written apart from the functions there, or one slip would change both the code
// and its claims.
import ./row_keys { BatchKey, CorrectionKey, CustomerId, Subject, UseKey }

// A batch's subject has an empty product, which no report's can have.
pub spec fn subject_of_batch(key: BatchKey) -> Subject {
  (customer, id) = key
  (customer, "", id)
}

pub spec fn names_a_batch(subject: Subject) -> Bool {
  (_, product, _) = subject
  product == ""
}

pub spec fn key_of_batch(subject: Subject) -> BatchKey {
  (customer, _, id) = subject
  (customer, id)
}

pub spec fn owner_of(subject: Subject) -> CustomerId {
  (customer, ..) = subject
  customer
}

pub spec fn subject_of_use(key: UseKey) -> Subject {
  (customer, _, product, id) = key
  (customer, product, id)
}

pub spec fn customer_of(key: UseKey) -> CustomerId {
  (customer, ..) = key
  customer
}

pub spec fn time_of(key: UseKey) -> Moment {
  (_, used_at, ..) = key
  used_at
}

pub spec fn key_of_correction(subject: Subject, revision: Int) -> CorrectionKey {
  (customer, product, id) = subject
  (customer, product, id, revision)
}

pub spec fn subject_of_correction(key: CorrectionKey) -> Subject {
  (customer, product, id, _) = key
  (customer, product, id)
}

pub spec fn revision_in(key: CorrectionKey) -> Int {
  (.., revision) = key
  revision
}
