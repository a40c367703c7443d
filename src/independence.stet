// Proves that a balance depends only on its own customer's batches and reports. Nothing calls this
// code.
import error
import ./balance { Balance }
import ./meaning { has_same_rows, is_sound }
import ./replay
import ./state { State }
import ./statements

type Reply = shown(Balance) | refused(error.Error)

fn reply_to(state: State, customer: Str, at: Moment) -> Reply {
  :shown(statements.balance_of(state, customer, at) catch refusal { return :refused(refusal) })
}

// Two states that have the same rows for a customer give the same balance, or the same refusal,
// whatever they hold for other customers and whichever checkpoints they have.
pub fn same_rows_give_same_balance(a: State, b: State, customer: Str, at: Moment) -> ProofOnly<Bool>
    fails nothing {
  claim result

  (from_a, from_b) = (reply_to(a, customer, at), reply_to(b, customer, at))
  (_wallet_a, _wallet_b) = (replay.wallet_at(a, customer, at), replay.wallet_at(b, customer, at))
  spec are_alike = is_sound(a) and is_sound(b) and has_same_rows(a, b, customer)
  proof if are_alike {
    meaning.same_rows_same_wallet(a, b, customer, at, _wallet_a, _wallet_b)
  }

  proof_only(if are_alike { identical(from_a, from_b) })
}
