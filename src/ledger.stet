// All that has been documented for one order. It can only be added to.
import ./account { Account }
import ./documents { Sale }

pub type Ledger { pub readonly accounts: List<Account> = [] }

pub fn Ledger.new() -> Ledger { Ledger {} }

pub fn Ledger.add_sale(edit self, take sale: Sale) { @accounts.push(Account.new(sale)) }
