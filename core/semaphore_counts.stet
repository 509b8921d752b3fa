// A semaphore's count of units. They have no owner, so nothing here names a task.

import ../guest { Status }

pub type Semaphore { pub readonly count: u32, pub readonly limit: u32 }
  claim @count <= @limit

pub fn Semaphore.new(count: u32, limit: u32) -> Semaphore fails Status {
  if limit == 0 or count > limit { fail :bad_argument }
  Semaphore { count, limit }
}

pub fn Semaphore.plus(self, amount: u32) -> Semaphore fails Status {
  if amount == 0 { fail :bad_argument }
  if Int(@count) + amount > @limit { fail :limit_exceeded }
  Semaphore { ..self, count: @count + amount }
}

pub fn Semaphore.less_one(self) -> Semaphore { Semaphore { ..self, count: @count - 1 } }
