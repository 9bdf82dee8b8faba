// Lets a test compare two calls, whether they give numbers or are refused.
import ./samples { bits }

pub type Outcome<Reason> = gave(List<u64>) | refused(Reason)

pub fn outcome<T: Float + Ordered, Reason: Owned>(
  call: fn() -> List<T> fails Reason,
) -> Outcome<Reason> {
  :gave(bits(call() catch reason { return :refused(reason) }))
}
