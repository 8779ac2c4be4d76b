// All that has been documented for one order. It can only be added to.
import ./documents { Sale }

pub type Ledger { pub readonly sales: List<Sale> = [] }

pub fn Ledger.new() -> Ledger { Ledger {} }

pub fn Ledger.add_sale(edit self, take sale: Sale) { @sales.push(sale) }
