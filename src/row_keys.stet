// How a stored row's key says which batch, report or correction is meant. The keys are tuples,
// since the store can only walk the rows under one customer if they are. The order of their parts
// is the order of the rows, and is part of the saved data.

pub type CustomerId = Text
pub type ProductName = Text
pub type Id = Text  // of a batch or a report

// A batch or a report, whichever version of it. Each product numbers its own reports, so a report
// is known by its product as well as its id. A batch has `no_product` in that place.
pub type Subject = (CustomerId, ProductName, Id)

// No product's name is empty.
pub const no_product = ""

pub type BatchKey = (CustomerId, Id)

// The time comes before the product and the id, because a customer's uses are paid for in the order
// of these keys. They say nothing of when a report arrived.
pub type UseKey = (CustomerId, Moment, ProductName, Id)

// A correction's subject, and then its revision.
pub type CorrectionKey = (CustomerId, ProductName, Id, Int)

pub fn batch_subject(customer: Str, id: Str) -> Subject { (customer, no_product, id) }

pub fn report_subject(customer: Str, product: Str, id: Str) -> Subject { (customer, product, id) }

pub fn is_batch(subject: Subject) -> Bool {
  (_, product, _) = subject
  product == no_product
}

pub fn use_key(report: Subject, used_at: Moment) -> UseKey {
  (customer, product, id) = report
  (customer, used_at, product, id)
}

pub fn use_subject(key: UseKey) -> Subject {
  (customer, _, product, id) = key
  (customer, product, id)
}

pub fn correction_subject(key: CorrectionKey) -> Subject {
  (customer, product, id, _) = key
  (customer, product, id)
}

pub fn correction_key(subject: Subject, revision: Int) -> CorrectionKey {
  (customer, product, id) = subject
  (customer, product, id, revision)
}
