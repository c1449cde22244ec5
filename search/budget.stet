// Limits a search by counting its work, so that it gives the same answer on every machine.

// A step is one look at a node or an arc.
pub type Budget { max_steps: Int, pub readonly spent: Int = 0 }

pub fn Budget.new(max_steps: Int) -> Budget { Budget { max_steps } }

pub fn Budget.spend(edit self, steps: Int) { @spent += steps }

pub fn Budget.is_spent(self) -> Bool { @spent >= @max_steps }
