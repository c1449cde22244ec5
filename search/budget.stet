// Limits a search by counting its work, so that it gives the same answer on every machine.

// A step is one look at a node or an arc. A count that reached the largest Int would stay there,
// and that's past every limit.
pub type Steps = Int where it >= 0

pub type Budget { pub readonly max_steps: Int, pub readonly spent: Steps = 0 }

pub fn Budget.new(max_steps: Int) -> Budget { Budget { max_steps } }

// Everything costs at least a step, so that any budget runs out.
pub fn Budget.spend(edit self, steps: Int) {
  claim @is_after(old self), @left() < (old self).left() or @left() == 0
  claim @spent > old @spent or @spent == Int.max_value()

  @spent = @spent.saturating_add(max(steps, 1))
}

pub fn Budget.is_spent(self) -> Bool {
  claim result == (@left() == 0)

  @spent >= @max_steps
}

// The steps for a smaller search: `effort` for each node and arc, but no more than one `share` of
// those that are left.
pub fn Budget.allow(self, effort: Int, size: Int, share: Int) -> Int {
  require share > 0
  claim never panics

  if @is_spent() {
    0
  } else {
    min(effort.saturating_mul(size), (@max_steps - @spent) / share)
  }
}

pub spec fn Budget.left(self) -> Int { max(@max_steps - @spent, 0) }

pub spec fn Budget.is_after(self, earlier: Budget) -> Bool {
  @max_steps == earlier.max_steps and @spent >= earlier.spent
}
