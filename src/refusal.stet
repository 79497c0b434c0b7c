// Why the heap refused a call.

pub type Refusal =
  | released_handle
  | closed_scope
  | not_an_array
  | not_a_record
  | out_of_bounds
  | out_of_memory
  | must_wait
  | already_borrowed
  | ended_loan
  | read_only_loan
  | spent_ticket
  | wrong_heap

pub Refusal is Shown {
  fn text(self) -> Text {
    match self {
      :released_handle => "the handle's scope has closed"
      :closed_scope => "the scope has already closed"
      :not_an_array => "the object isn't an array"
      :not_a_record => "the object isn't a record"
      :out_of_bounds => "the position is outside the object"
      :out_of_memory => "the heap has no room for the object, even without its garbage"
      :must_wait => "the object needs a collection, and a direct borrow is in the way"
      :already_borrowed => "the array is borrowed, and can't be shared with a writer"
      :ended_loan => "the borrow has already ended"
      :read_only_loan => "the array was only borrowed for reading"
      :spent_ticket => "the ticket has already been redeemed or canceled"
      :wrong_heap => "the handle, scope, loan or ticket was made by another heap"
    }
  }
}
