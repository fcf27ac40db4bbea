// Decides whose allowance pays for each shared folder. This is the library's entry point.
import ./ledger { Ledger }
import ./storage { Storage, Usage }

pub data Settlement {
  // The storage with its new charges. Pass it to the next call.
  storage: Storage,

  // One for each account, in the same order.
  usage: List<Usage>,
}

// Charges every stored byte, or fails with a Problem.
pub fn settle(storage: Storage) -> Settlement {
  ledger = Ledger.new(storage)
  Settlement { storage: ledger.charged_storage(), usage: ledger.usage() }
}
